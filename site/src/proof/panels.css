.ground { fill: #f0efeb }
.border { fill: none; stroke: #55534e; stroke-width: 3 }
.panel-number { fill: var(--pencil); font: italic 26px var(--font-heading) }

.shoulders { fill: #dddbd5 }
.head { fill: #e6e4df; stroke: #a3a099; stroke-width: 2.5 }
.guides { fill: none; stroke: #c6c3bc; stroke-width: 2 }
.eye { fill: var(--pencil) }
.name { fill: #615f59; font: 600 21px var(--font-sans); letter-spacing: 2px; text-anchor: middle }
