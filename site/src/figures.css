.ida { --skin: #c98a5e; --hair: #24131f; --sleeve: #c98a5e; --legs: #fbe9d0; --leg-width: 8 }
.otto { --skin: #f4c5a0; --hair: #a2461d; --sleeve: #3aa0b5; --legs: #2a2238; --leg-width: 14 }

.shadow { fill: #3a1c10; opacity: 0.35 }
.legs { stroke: var(--legs); stroke-width: var(--leg-width); stroke-linecap: round }
.trousers { fill: var(--legs) }
.shoes, .costume { fill: #dc3545 }
.trim { fill: var(--gold) }
.shirt { fill: #fff6e3 }
.stripes { stroke: var(--sleeve); stroke-width: 5 }
.arm { fill: none; stroke: var(--sleeve); stroke-width: 7; stroke-linecap: round }
.glove, .eye { fill: #fff }
.skin { fill: var(--skin) }
.hair { fill: var(--hair) }
.cheek { fill: #e8545c; opacity: 0.45 }
.pupil { fill: var(--ink) }
.smile { fill: none; stroke: #7a1622; stroke-width: 2; stroke-linecap: round }
.mouth { fill: #7a1622 }
