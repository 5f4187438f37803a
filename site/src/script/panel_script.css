.description { width: 100%; min-height: 0; padding: 2px 4px; border-color: transparent; background: none; box-shadow: none; color: var(--muted-foreground); font: italic 14px/1.3 var(--font-heading); resize: none; scroll-margin-block: 32px }
.description:hover { border-color: var(--border) }

article { padding: 6px 0; border-top: 1px solid var(--border) }
header { display: flex; align-items: center; gap: 8px; padding-left: 5px }
h3 { margin: 0; font: bold 12px var(--font-sans); letter-spacing: 0.08em; text-transform: uppercase }
.word-count { flex: 1; color: var(--muted-foreground); font-size: 12px }

.lines { gap: 2px; min-height: 8px }
.lines > :global(li) { align-items: start; gap: 0; padding: 0; border: 0; background: none; box-shadow: none }

.snag { display: block; margin: 4px 5px; padding-left: 8px; border-left: 2px solid var(--flag); border-radius: 0; font-size: 12px; text-align: start }
.snag strong { color: var(--flag) }
footer { display: flex; color: var(--muted-foreground) }
