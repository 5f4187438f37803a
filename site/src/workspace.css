aside { display: grid; grid-template: minmax(0, 1fr) auto / minmax(0, 1fr); height: 100% }
aside > :global(.chart) { max-height: clamp(220px, 100dvh - 440px, 44dvh); border-top: 2px solid var(--ink) }

.drawer { display: grid; grid-template: auto minmax(0, 1fr) / minmax(0, 1fr); height: 100% }
.drawer > :global([role=tablist]) { padding-inline: 16px }
.tool { margin: 0; padding: 0; overflow-y: auto }
