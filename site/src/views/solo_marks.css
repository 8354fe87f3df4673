.solo { fill: var(--gold); fill-opacity: 0.06 }
.counted { fill-opacity: 0.14; stroke: var(--gold); stroke-opacity: 0.4; vector-effect: non-scaling-stroke }
