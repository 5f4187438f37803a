.graphic { container-type: inline-size; display: flex; flex-direction: column; height: 100%; background: white }

header { display: flex; align-items: center; justify-content: space-between; gap: 12px; padding: 10px 18px 0 }
h2 { margin: 0; font: bold 20px/1.25 var(--font-heading); white-space: nowrap }
h2 em { color: var(--flag); font-style: normal }

.legend { display: flex; gap: 14px; margin: 2px 0 0; color: var(--muted-foreground); font-size: 12px }
.legend span { display: flex; align-items: center; gap: 4px; white-space: nowrap }
.dot { width: 10px; height: 10px; border-radius: 50%; background: #55534e }
.dot.flagged { background: var(--flag) }
.dots { width: 14px; border-top: 2px dotted var(--pencil) }

.tools { display: flex; align-items: center; gap: 10px }
.tools [aria-pressed=true] { background: var(--ink); color: white }
.tools input:checked { background-color: #55534e }
.desk { flex: 1; min-height: 0 }

/* The zoom buttons stand in the margin, clear of the last panel. */
.desk :global(:has(> [aria-label="Zoom in"])) { flex-direction: column; inset: auto 5px 16px auto }
.desk :global(button) { width: 26px; height: 26px; min-width: 0; min-height: 0; padding: 0 }

@container (width < 570px) {
  header { padding: 6px 12px 0 }
  h2 { font-size: 16px }
  .legend { gap: 8px; font-size: 11px }
  .tools { flex-direction: column; align-items: end; gap: 2px; zoom: 0.85 }
}

/* A printout has the whole page, however far it's zoomed. */
@media print {
  .desk :global(.zoomable-picture) { scale: none !important; translate: none !important; transition: none !important }
}
