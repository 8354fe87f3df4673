figure { display: grid; grid-template-rows: minmax(14rem, 1fr) auto; gap: 0.4rem; margin: 0 }
svg { width: 100%; height: 100%; contain: size; border-radius: var(--radius); background: linear-gradient(100deg, #090e24, #1d1f45 60%, #432f52) }
figcaption { display: flex; justify-content: space-between; gap: 1rem; margin: 0; text-align: center; font-size: 0.75rem; color: var(--dim) }

path { fill: none; stroke: var(--voice); stroke-linecap: round; stroke-linejoin: round; vector-effect: non-scaling-stroke }
.course { stroke-width: 1.3; stroke-opacity: 0.55 }
.dashes { stroke-width: 4 }
.answers { stroke: var(--gold); stroke-width: 10 }
.strokes { stroke-width: 2 }
