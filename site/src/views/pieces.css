/* Strings and wires have a light core in a dark edge, so that they show by day and by night. */
.string, .wire { fill: none; stroke: var(--ink); stroke-linecap: round }
.string { stroke-width: 2.4; pointer-events: none }
.string.core { stroke: #e9d5ae; stroke-width: 0.9 }
.wire { stroke-width: 5.4 }
.wire.core { stroke: var(--metal); stroke-width: 2.8; transition: stroke 0.6s }

.arm { --metal: var(--gold); --medal: var(--cream) }
.arm.tilted { --metal: #f58a4b; --medal: #ffc59a }
.arm.marked { --metal: #e23b3b; --medal: #ffb0a8 }

.glow { fill: none; stroke: #fff3a6; stroke-width: 14; stroke-linecap: round; pointer-events: none }

.bead, .eye, .medal { stroke: var(--ink); stroke-width: 1.4 }
.bead { fill: var(--teal) }
.eye { fill: var(--metal) }
.medal { fill: var(--medal); transition: fill 0.6s }

.load { fill: var(--ink); font-size: 15px }
.carved { fill: #fff; font-size: 16px }

.label, .leader { pointer-events: none }
.label rect { fill: var(--ink); stroke: var(--cream); stroke-width: 1.4 }
.label text { fill: #fff; font-size: 14px }
.label.marked rect { fill: #c22a2a }
.leader { stroke: var(--ink); stroke-width: 3; stroke-linecap: round }
.leader.marked { stroke: #c22a2a }

.swap { pointer-events: none; stroke-linecap: round; stroke-linejoin: round }
.swap rect { fill: #ffe27a55; stroke: #fff; stroke-width: 3 }
.swap circle { fill: #ffe27a; stroke: var(--ink); stroke-width: 1.4 }
.swap path { fill: none; stroke: var(--ink); stroke-width: 2.4 }

.scissors { fill: none; stroke: var(--ink); stroke-width: 1.4; stroke-linecap: round }
.scissors .disk { fill: var(--cream); fill-opacity: 0.8; stroke: none }
.hovered .scissors { stroke: #fff }
.hovered .disk { fill: var(--red); fill-opacity: 1 }

.chosen .body { filter: drop-shadow(0 0 2px #fff) drop-shadow(0 0 6px #fff) }

@media (width < 44rem) {
  .medal { r: 21px }
  .load, .carved { font-size: 24px }
}
