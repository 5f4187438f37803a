.script { height: 100%; padding: 10px 14px 24px; overflow-y: auto; outline: none }

.title { width: 100%; padding: 2px 4px; border-color: transparent; background: none; box-shadow: none; font: bold 20px var(--font-heading) }
.title:hover { border-color: var(--border) }
.caption { margin: 0 5px 10px }
