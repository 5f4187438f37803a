.page { padding: 8px 0 12px; border-top: 1px solid var(--ink) }
.panel { margin-top: 10px }
h3 { margin: 0; font: bold 15px var(--font-heading) }
h4 { margin: 0; font: bold 11px var(--font-sans); letter-spacing: 0.08em; text-transform: uppercase }

.description { margin: 2px 0; font: italic 14px/1.3 var(--font-heading) }
.note { display: block; margin: 2px 0; color: var(--muted-foreground); font-size: 12px; font-weight: normal }

.line { display: grid; grid-template-columns: 78px minmax(0, 1fr); align-items: baseline; gap: 6px; margin: 0; padding: 4px 0 }
.fate { color: var(--muted-foreground); font-size: 12px; font-weight: normal; white-space: nowrap }
.fate input { margin: 0 5px 0 0; vertical-align: middle; scroll-margin-top: 80px }
.words { margin: 0; font: 15.5px/1.4 var(--font-heading) }
.speaker { margin-right: 3px; color: var(--muted-foreground); font: bold 11px var(--font-sans); letter-spacing: 0.06em }

del { background: none; color: var(--pencil); text-decoration: line-through }
ins { background: none; color: var(--flag); text-decoration: underline; text-underline-offset: 2px }

/* In an unticked line it's her words that stand, and the script's that are struck out. */
.unticked del { color: inherit; text-decoration: none }
.unticked ins { color: var(--pencil); text-decoration: line-through }
