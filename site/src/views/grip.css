.notches, .stem { fill: none; stroke: var(--ink); pointer-events: none }
.notches { stroke-width: 0.9 }
.stem { stroke-width: 2.4 }

.reach { fill: transparent }
.grip rect { fill: var(--teal); stroke: var(--cream); stroke-width: 1.4 }
.grip path { fill: none; stroke: #fff; stroke-width: 2; stroke-linecap: round; stroke-linejoin: round }
