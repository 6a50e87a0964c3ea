svg { position: absolute; inset: 0; width: 100%; height: 100% }

.stars { stroke: #fff6dc; stroke-linecap: round }
.clouds { fill: #fff; overflow: visible }

@media (prefers-reduced-motion: no-preference) {
  .clouds { animation: drift 50s ease-in-out infinite alternate }
}

@keyframes drift {
  to { translate: 7rem }
}
