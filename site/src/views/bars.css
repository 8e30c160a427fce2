.bars, .bar, .column-name { animation: arrive 0.5s 0.3s backwards }
.bar { transition: translate 0.85s cubic-bezier(0.5, 0, 0.15, 1) }

@keyframes arrive { from { opacity: 0 } }

text, .name { fill: var(--foreground) }

.column-name { pointer-events: none; text-anchor: middle }
.column-name .name { font-weight: 600 }
.column-name path { stroke: var(--dish); stroke-width: 1.5 }

.row { fill: transparent }
.bar:nth-of-type(odd) .row { fill: light-dark(#35281f09, #ffffff08) }
.bar.lit .row { fill: light-dark(#35281f1c, #ffffff1c) }

.link { stroke: var(--muted-foreground); stroke-width: 2 }
.dot { fill: var(--muted-foreground); opacity: 0.3 }
.dot.liked { fill: var(--dish); opacity: 1 }

.length { fill: var(--wood) }
.bare .length { fill: var(--muted); stroke: var(--muted-foreground); stroke-dasharray: 4 4 }
.divider { stroke: var(--panel); stroke-width: 1.5 }

.total { font-size: 16px; font-weight: 700 }
.note, .legend { fill: var(--muted-foreground); font-size: 12px; font-weight: 400 }
.mark { stroke: var(--primary-text); stroke-width: 2; opacity: 0.75 }
