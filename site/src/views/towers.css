.tower { stroke: var(--ink); stroke-width: 1.4; stroke-linejoin: round; stroke-linecap: round }

.wall { fill: #fbeed3 }
.dial { fill: #fff }
.rock { fill: #94786e }
.grass { fill: #86b45b }
.wood { fill: #96592f }
.red { fill: var(--red) }
.teal { fill: var(--teal) }
.blue { fill: #4563b0 }
.gold { fill: var(--gold) }
.hollow { fill: var(--ink) }
.window { fill: var(--window, #4a3d5c); transition: fill 1.5s }

.shade { fill: #48285a; opacity: 0.17; stroke: none }
.bare { fill: none }
.joints { fill: none; opacity: 0.3 }
.bars { fill: none; stroke: var(--gold); stroke-width: 1.1 }
