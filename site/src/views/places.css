svg { position: absolute; top: 0; width: max(17%, 17vh); height: 100%; overflow: visible; fill: var(--ink) }
.west { left: 0 }
.east { right: 0 }

.snow { fill: #f4eeff; opacity: 0.85 }
.shade { fill: #1a1650; opacity: 0.14 }
.turf { stroke: #86b45b; stroke-width: 6; stroke-linecap: round }
.west .meadow { fill: #6fa35c }
.east .meadow { fill: #8dbb62 }

.plaster { fill: #fbeed3 }
.tiles { fill: var(--red) }
.straw { fill: var(--gold) }
.timber { fill: #6b4430 }
.sail { fill: #fffc; stroke: #6b4430; stroke-width: 1.8 }
.halo { fill: #fff; opacity: 0.1 }
.face { fill: none; stroke: var(--ink); stroke-width: 2; stroke-linecap: round }

text { fill: #fff; font-size: 13px; stroke: #2a2550; stroke-width: 3; stroke-linejoin: round; paint-order: stroke }

.lamp { fill: #4a3d5c; transition: fill 1s }
.visited .lamp { fill: #ffb020 }
.surprise { opacity: 0; transition: opacity 1s }
.visited .surprise { opacity: 1 }

@media (prefers-reduced-motion: no-preference) {
  .visited .sails { animation: turn 9s linear infinite }
}

@keyframes turn {
  to { rotate: 360deg }
}

/* On a phone the castle covers the cliffs, and a bright place would pass for one of its towers. */
@media (width < 44rem) {
  .place { opacity: 0.45 }
}
