.ask { flex: none; margin-top: 8px }

.note-dialog:has(.sides) { width: min(920px, 100vw - 24px); max-width: none }
.sides { display: grid; grid-template-columns: repeat(auto-fit, minmax(280px, 1fr)); gap: 0 28px; margin-top: 14px }
.sides > * { max-height: calc(100dvh - 220px); overflow-y: auto }

.markup { padding: 8px 0 14px; border-top: 1px solid var(--ink); font-size: 12px; --bar: var(--pencil) }
.markup header { display: flex; align-items: center; justify-content: space-between; gap: 20px; margin-bottom: 6px }
.markup .kicker { margin: 0 }
.markup .badge { flex: none; margin-block: -4px; font-size: 11px }
.markup p { display: flex; flex-wrap: wrap; align-items: baseline; margin: 8px 0 0; font: 17px/1.5 var(--font-heading) }
.speaker { margin-right: 6px; color: var(--muted-foreground); font: bold 11px var(--font-sans); letter-spacing: 0.06em }
.markup button { display: block; padding: 0 2px; border-radius: 0; font: inherit; overflow-wrap: anywhere }
.markup button[aria-pressed=true] { background: none; color: var(--flag); text-decoration: line-through }
.markup button:hover { background: var(--accent) }

.note { padding: 14px; background: var(--muted); font: 12.5px/1.5 var(--font-typed); resize: none }
