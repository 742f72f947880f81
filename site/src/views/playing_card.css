svg { display: block; width: 100%; height: auto }

.paper { fill: var(--paper, var(--cream)); stroke: rgb(0 0 0 / 0.25) }
.spades { fill: #1d2433 }
.hearts { fill: #c52b3a }
.clubs { fill: #15703f }
.diamonds { fill: #1c5fc0 }
.headwear { fill: #d9a125; stroke: #8d6410; stroke-width: 1.5; stroke-linejoin: round }
.face text { font: 700 42px var(--font-sans); letter-spacing: -3px }

.field { fill: #6b2138 }
.trim { fill: none; stroke: #d9a85a; stroke-width: 1.2; opacity: 0.7 }
.tiles { stroke: #e5bd70; stroke-width: 10; stroke-dasharray: 7 3 }

.gap rect { fill: rgb(0 0 0 / 0.28); stroke: var(--coral); stroke-width: 2.5; stroke-dasharray: 9 7 }
.gap text { fill: var(--coral); font: italic 28px var(--font-heading); text-anchor: middle }
