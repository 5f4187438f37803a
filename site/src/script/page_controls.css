.page-controls { display: flex; align-items: center; gap: 4px; padding: 6px 0 6px 5px; border-top: 2px solid var(--ink) }
.heading { flex: 1 }

.layout { padding: 2px; fill: #c6c3bc }
.layout:hover { fill: var(--pencil) }
.layout[aria-pressed=true] { background: none; fill: var(--ink) }
.layout svg { width: 24px; height: 31px }

.add-panel { width: 100%; margin-top: 4px }
