.speech-row { position: relative; flex: 1; min-width: 0; padding: 3px 4px; border: 1px solid transparent; border-radius: var(--radius) }
.speech-row:hover { border-color: var(--border) }
.speech-row.selected { border-color: var(--ink); background: white }

.cue { display: flex; flex-direction: row; margin: 0; gap: 4px; padding-right: 26px }
.cue :global(input), select, textarea { min-height: 0; height: auto; padding: 1px 4px; border: 0; background-color: transparent; box-shadow: none }
.cue :global(input) { width: 100%; min-width: 0; color: #55534e; font-size: 11.5px; font-weight: bold; letter-spacing: 0.06em; text-transform: uppercase }
.revised { flex: none; align-self: center; color: var(--flag); font-size: 11.5px; font-weight: bold }
select { flex: none; width: auto; padding-right: 28px; color: var(--muted-foreground); font-size: 12px }
textarea { display: block; width: 100%; max-height: none; font: 15.5px/1.3 var(--font-heading); resize: none }
.delete { position: absolute; top: 1px; right: 1px; width: 24px; height: 22px; min-height: 0 }

.speech-row:not(:hover, .selected) :is(.delete, .usual) { opacity: 0 }
