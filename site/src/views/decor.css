pattern path { stroke: #35281f; stroke-opacity: 0.3; stroke-width: 1.2 }

.region { fill: transparent; animation: arrive 0.35s 0.75s backwards }
.region.vacant { fill: url(#hatching) }
.region.lit { stroke: var(--ink); stroke-width: 3.5; stroke-linejoin: round }

.string, .tag { pointer-events: none; animation: arrive 0.35s 0.6s backwards }
.string line { stroke: var(--dish); stroke-width: 2 }
.string circle { fill: var(--dish) }
.tag rect { fill: var(--china); stroke: var(--dish); stroke-width: 2.5 }
.tag .name { fill: var(--ink); font-family: var(--font-heading); font-weight: 700; text-anchor: middle }

@keyframes arrive { from { opacity: 0 } }
