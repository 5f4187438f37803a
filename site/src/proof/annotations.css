.thread { fill: none; stroke: var(--pencil); stroke-width: 4; stroke-dasharray: 0 10; stroke-linecap: round }
.thread .backward { stroke: var(--flag); stroke-dasharray: none }

.pin circle { fill: #55534e; stroke: white; stroke-width: 3 }
.pin.misplaced circle { fill: var(--flag) }
.pin text { fill: white; font: bold 23px var(--font-sans); text-anchor: middle }

.callout :is(path, circle) { fill: none; stroke: var(--flag); stroke-width: 3 }
.callout text { text-anchor: middle; stroke: #f0efeb; stroke-width: 8; stroke-linejoin: round; paint-order: stroke }
.callout .title { fill: var(--flag); font: bold 27px var(--font-sans) }
.callout .detail { fill: #44423e; font: 24px var(--font-sans) }
