@import "stet/look";

/* As in a newspaper graphic, everything is gray but what needs attention. */
@palette { color: #55534e; gray: warm; buttons: ink }

:root {
  --ink: #1d1c1a;
  --pencil: #77746d;
  --flag: #cf3517;
  --font-heading: Georgia, "Times New Roman", "Liberation Serif", serif;
  --font-sans: "Helvetica Neue", Helvetica, Arial, "Liberation Sans", sans-serif;
  --font-typed: ui-monospace, "Liberation Mono", monospace;
  --font-size: 14px;
  --radius: 4px;
  --spacing: 3.5px;
}

/* A section's heading, a smaller heading within it, and a line of explanation. */
.heading { margin: 0; font: bold 17px/1.25 var(--font-heading) }
.kicker { margin: 12px 0 5px; font: bold 11px var(--font-sans); letter-spacing: 0.08em; text-transform: uppercase }
.caption { margin: 2px 0; color: var(--muted-foreground); font-size: 12px; line-height: 1.35 }

.toasts { --toasts-inset: auto auto 1rem 1rem }

/* A printout is the proof alone. */
@media print {
  body { visibility: hidden }
  .graphic { position: fixed; inset: 0; visibility: visible }
  .graphic :is(button, label, .grip) { display: none }
}
