.stroke { fill: none; stroke: var(--ink); stroke-width: 5.5; stroke-linejoin: round }
.fill { fill: white }

.voice-whisper .stroke { stroke-dasharray: 11 8 }
.voice-narration .stroke { stroke: var(--pencil) }
.voice-narration .fill { fill: #dedcd6 }
