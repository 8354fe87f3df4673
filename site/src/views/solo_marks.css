.solo { fill: var(--gold); fill-opacity: 0.07 }
.counted { fill-opacity: 0.2; stroke: var(--gold); stroke-opacity: 0.55; vector-effect: non-scaling-stroke }
