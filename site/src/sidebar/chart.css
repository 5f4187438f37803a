.chart { display: flex; flex-direction: column; margin: 0 16px; padding: 10px 0 14px }
.pages { margin-top: 4px; overflow-y: auto }

.page-bars { display: grid; grid-template-columns: 56px 1fr; padding: 3px 0; color: var(--muted-foreground) }
.page-bars + .page-bars { border-top: 1px solid var(--border) }
.page-bars.open { --bar: var(--pencil); color: var(--ink) }
h3 { margin: 0; color: inherit; font: 12px/16px var(--font-sans) }
.open h3 { font-weight: bold }

.panel-bar { display: flex; gap: 7px; width: 100%; min-height: 0; padding: 0; color: inherit; font-size: 11px; line-height: 16px }
.panel-bar:hover { background: var(--accent) }

.gauge { display: flex; flex: 1; font-variant-numeric: tabular-nums }
.gauge.over { --bar: var(--flag); color: var(--flag); font-weight: bold }
.track { position: relative; display: flex; flex: 1; align-items: center }
.bar { height: 10px; background: var(--bar, #bdbab3); transition: width 150ms }
.bar.broken { mask: linear-gradient(110deg, black 90%, transparent 90% 93%, black 93%) }
.limit { position: absolute; top: 0; bottom: 0; border-left: 1px solid var(--ink) }

/* A long figure mustn't shorten its track, so it spills to the left. */
.percent { display: flex; flex: none; justify-content: end; width: 3.5em }
