.skin { fill: #fffefb; stroke: #35281f40; stroke-width: 0.6 }
.ring { fill: none; stroke: var(--dish); stroke-width: 3.2 }
.eyes, .mouth { fill: none; stroke: var(--ink); stroke-linecap: round; stroke-linejoin: round }
.eyes { stroke-width: 2.2 }
.mouth { stroke-width: 1.3 }
.face-text { fill: var(--ink); font-weight: 650; text-anchor: middle }
