.inspector { padding: 14px 16px; overflow-y: auto; outline: none }

.tips { margin: 8px 0 0; padding: 0; list-style: none; color: var(--muted-foreground); font-size: 13px; line-height: 1.4 }
.tips li { margin: 0; padding: 8px 0; border-top: 1px solid var(--border) }
.tips b { color: var(--ink) }
