.picture {
  position: relative;
  overflow: hidden;
  mask-image: linear-gradient(to right, transparent 2%, black 22%);
}

/* A narrow screen shows less of the past, so that calls keep their shapes. */
svg { position: absolute; right: 0; width: max(100%, 720px); max-width: none; height: 100% }

path { fill: none; stroke: var(--voice); stroke-linecap: round; stroke-linejoin: round; vector-effect: non-scaling-stroke }

.rule { stroke: rgb(255 255 255 / 0.05) }
.ribbon { fill: var(--voice); stroke-width: 1.2 }
.glow { stroke-width: 11; stroke-opacity: 0.14 }
.moves { stroke-opacity: 0.45 }
.wait { stroke-width: 3; stroke-dasharray: 0 9; stroke-opacity: 0.7 }
.habit { fill: url(#habit-haze) }
.answer .glow { stroke: var(--gold); stroke-width: 16; stroke-opacity: 0.32 }
.answer-link { stroke: var(--gold); stroke-width: 2 }
