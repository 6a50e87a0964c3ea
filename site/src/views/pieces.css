/* Strings and wires have a light core in a dark edge, so that they show by day and by night. */
.string, .wire { fill: none; stroke: var(--ink); stroke-linecap: round }
.string { stroke-width: 2.4; pointer-events: none }
.string.core { stroke: #e9d5ae; stroke-width: 0.9 }
.wire { stroke-width: 5.4 }
.wire.core { stroke: var(--metal); stroke-width: 2.8; transition: stroke 0.6s }

.arm { --metal: var(--gold); --medal: var(--cream) }
.arm.tilted { --metal: #f58a4b; --medal: #ffc59a }

.bead, .eye, .medal { stroke: var(--ink); stroke-width: 1.4 }
.bead { fill: var(--teal) }
.eye { fill: var(--metal) }
.medal { fill: var(--medal); transition: fill 0.6s }

.load { fill: var(--ink); font-size: 15px }
.carved { fill: #fff; font-size: 16px }
