.shapes { display: grid; grid-template-columns: repeat(3, minmax(0, 1fr)); gap: 4px }
.shape { display: grid; justify-items: center; gap: 1px; padding: 4px 2px 2px; border: 1px solid transparent; border-radius: var(--radius); color: var(--muted-foreground); font-size: 11px }
.shape:hover { border-color: var(--border); background: var(--secondary) }
.shape[aria-pressed=true] { border-color: var(--ink); background: var(--secondary); color: var(--ink); font-weight: bold }
.shape svg { width: 100%; height: auto }
ellipse { fill: white; stroke: var(--ink); vector-effect: non-scaling-stroke }

.splitter { display: flex; flex-wrap: wrap; gap: 1px 3px; margin: 0; font: 15px/1.4 var(--font-heading); overflow-wrap: anywhere }
.splitter button { display: block; padding: 0 3px 0 0; border-right: 1px dotted #c6c3bc; border-radius: 0; font: inherit }
.splitter .pause { border-right: 1px solid var(--pencil) }
.splitter button:is(:hover, :focus-visible) { background: var(--accent); box-shadow: 2px 0 var(--ink) }

.buttons { display: flex; flex-wrap: wrap; gap: 6px; margin-top: 10px }
