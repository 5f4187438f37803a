.import { width: min(620px, 100vw - 24px); max-width: none }
textarea { width: 100%; height: 36dvh; max-height: none; margin-top: 10px; font: 13px/1.5 var(--font-typed) }
.replace .heading { overflow-wrap: anywhere }
.replace p { margin-top: 8px }
