.picture {
  position: relative;
  display: flex;
  flex-direction: column-reverse;
  overflow: hidden;
  mask-image: linear-gradient(to right, transparent 2%, black 22%);
}

.lane { flex: 1; display: grid; box-shadow: inset 0 1px rgb(255 255 255 / 0.045) }
.habit { background: linear-gradient(to right, transparent 20%, rgb(255 226 168 / 0.32)) }

.scroll { position: absolute; inset: 0 0 0 auto; width: var(--scroll-width); will-change: translate }
svg { display: block; width: 100%; height: 100%; overflow: visible }

path { fill: none; stroke: var(--voice); stroke-linecap: round; stroke-linejoin: round; vector-effect: non-scaling-stroke }

.ribbon { fill: var(--voice); stroke-width: 1.2 }
.glow { stroke-width: 11; stroke-opacity: 0.14 }
.moves { stroke-opacity: 0.45 }
.wait { stroke-width: 3; stroke-dasharray: 0 9; stroke-opacity: 0.7 }
.answer .glow { stroke: var(--gold); stroke-width: 16; stroke-opacity: 0.32 }
.answer-link { stroke: var(--gold); stroke-width: 2 }
