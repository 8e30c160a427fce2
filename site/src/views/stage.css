svg { display: block; width: 100%; user-select: none; -webkit-user-select: none; transition: background 0.6s }
svg { -webkit-tap-highlight-color: transparent; -webkit-touch-callout: none }
svg.unfolded { background: var(--panel) }

.china, .platter, .guest, .side-plate {
  transition: translate 0.85s, scale 0.85s;
  transition-timing-function: cubic-bezier(0.5, 0, 0.15, 1);
}

.guest {
  cursor: grab;
  transition-property: translate, scale, opacity;
  transition-duration: 0.85s, 0.85s, 0.2s;
  transition-delay: var(--lag), var(--lag), 0s;
}

.guest.dim { opacity: 0.35 }
.guest.lifted, .guest.carried { cursor: grabbing; opacity: 1; transition: none; filter: drop-shadow(0 4px 3px #2a180870) }

.halo { fill: none }
.picked .halo { stroke: var(--ink); stroke-width: 2 }

.china, .platter, .guest { animation: set-down 0.7s cubic-bezier(0.3, 0, 0.2, 1) }
.sideboard, .side-plate { animation: appear 0.6s }

@keyframes set-down { from { opacity: 0; transform: scale(0.4) } }
@keyframes appear { from { opacity: 0 } }

.china { fill: var(--china); filter: drop-shadow(0 2px 2.5px #2a180840) }

.glaze {
  fill: var(--dish);
  fill-opacity: 0.2;
  stroke: var(--dish);
  stroke-width: 3.5;
  vector-effect: non-scaling-stroke;
}

.unfolded .glaze { stroke-width: 2 }

.beading {
  fill: none;
  stroke: var(--dish);
  stroke-width: 1.5;
  stroke-dasharray: 0 1;
  stroke-linecap: round;
  opacity: 0.6;
}

.backdrop { fill: transparent }
.invitation { fill: var(--muted-foreground); font: italic 22px var(--font-heading); text-anchor: middle }

.sideboard > rect { fill: var(--wood) }
.sideboard text { fill: var(--foreground); text-anchor: middle }
.sideboard .heading { font: italic 600 16px var(--font-heading) }

.saucer { fill: var(--china); filter: drop-shadow(0 2px 2px #2a180840) }
.bare .saucer { fill: #ece7de; stroke: #8a7d6d; stroke-width: 1.5; stroke-dasharray: 5 4 }
.caption { font-weight: 600 }
circle.count { fill: var(--ink); stroke: var(--china) }
.sideboard text.count { fill: white; font-size: 11px; font-weight: 700 }
