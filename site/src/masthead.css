.masthead { display: flex; align-items: center; gap: 0 20px; padding: 4px 14px; border-bottom: 1px solid var(--ink); background: white }

h1 { display: flex; align-items: center; gap: 7px; margin: 0; font: bold 19px var(--font-heading); white-space: nowrap }

.pages { display: flex; flex: 1; align-items: center; gap: 8px; min-width: 0 }
.pages :global([role=tablist]) { border: 0; box-shadow: none }
.revised { display: inline-block; width: 7px; height: 7px; margin: 0 0 1px 6px; border-radius: 50%; background: var(--flag) }
.commands { display: flex; align-items: center; gap: 2px }

@media (width < 640px) {
  .masthead { gap: 10px; padding-right: 4px }
  h1 { gap: 0; font-size: 0 }
  h1 :global(svg) { width: 20px; height: 20px }
}
