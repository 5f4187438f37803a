.revision { width: min(1000px, 100vw - 24px); max-width: none }
.sides { display: grid; grid-template-columns: minmax(0, 2fr) minmax(0, 3fr); gap: 12px 28px; height: min(620px, 100dvh - 190px); margin-top: 6px }

.source { display: flex; flex-direction: column; align-items: start; gap: 8px; min-height: 0 }
textarea { flex: 1; width: 100%; min-height: 0; max-height: none; font: 13px/1.5 var(--font-typed); field-sizing: fixed; resize: none }
.scope { display: flex; flex-wrap: wrap; gap: 4px 20px }
.scope label { margin: 0 }

.preview { overflow-y: auto; overflow-wrap: anywhere }
.summary { position: sticky; top: 0; z-index: 1; padding: 2px 0 8px; background: var(--popover) }
.summary p { margin: 0; color: var(--muted-foreground) }
.summary .counts { color: var(--ink); font: bold 17px/1.4 var(--font-heading) }

/* On a small screen the two sides scroll as one, between the heading and the buttons. */
@media (width < 720px), (height < 480px) {
  .sides { display: block; height: auto; max-height: calc(100dvh - 170px); margin-inline: -4px; padding-inline: 4px; overflow-y: auto }
  textarea { flex: none; height: 120px }
  .preview { margin-top: 12px; overflow: visible }
}
