.inked { stroke: var(--ink); stroke-width: 1.4; stroke-linejoin: round; stroke-linecap: round }

.red { fill: var(--red) }
.cream { fill: var(--cream) }
.teal { fill: var(--teal) }
.gold { fill: var(--gold) }
.sack { fill: #e0bd85 }

.cord { fill: none; stroke: #9a7440; stroke-width: 1.8 }
.studs { fill: none; stroke: var(--gold); stroke-width: 5; stroke-dasharray: 0 15 }
.shade { fill: #48285a; opacity: 0.16; stroke: none }
.stencil { fill: var(--ink); font-size: 19px }

@media (width < 44rem) {
  .stencil { font-size: 27px }
}
