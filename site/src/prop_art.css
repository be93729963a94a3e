.prop-icon { display: block; width: 100%; height: 100%; overflow: visible }
.prop-shape { stroke: var(--ink); stroke-width: 1.6; stroke-linejoin: round; stroke-linecap: round }
.cream { fill: #fff8e7 }
.gold { fill: #eebc2e }
.red { fill: #d6333f }
.ink { fill: var(--ink) }
.line { fill: none; stroke-width: 2.8 }
.fine { stroke-width: 1.5 }
