.vines { position: relative; container-type: size; pointer-events: none }

.vine {
  position: absolute;
  top: -6rem;
  height: calc(100% + 7rem);
  width: 16px;
  translate: -50%;
}

.vine path { fill: none; stroke: #1b403a; stroke-width: 3; vector-effect: non-scaling-stroke }
.vine .thin { stroke-width: 1.2 }

.leaf, .climber { position: absolute; width: min(33cqw, 11.5cqh); translate: -50% 50% }
.leaf { fill: color-mix(in oklab, var(--voice) 26%, #10302b); overflow: visible }
.leaf.flipped { scale: -1 1 }
.stalk { fill: none; stroke: color-mix(in oklab, var(--voice) 45%, #10302b); stroke-width: 1.2; stroke-linecap: round }

.climber { transition: bottom 0.4s cubic-bezier(0.3, 1.35, 0.6, 1) }

.climber::before {
  content: "";
  position: absolute;
  inset: -45%;
  z-index: -1;
  background: radial-gradient(closest-side, var(--voice), transparent);
  opacity: 0;
  transition: opacity 0.3s;
}

.climber.sounding::before { opacity: 0.42 }

.remark {
  position: absolute;
  right: 85%;
  bottom: 72%;
  padding: 0 0.5em;
  border-radius: 0.8em 0.8em 0.1em 0.8em;
  font-size: 0.7rem;
  white-space: nowrap;
  color: var(--voice);
  background: rgb(6 13 20 / 0.8);
}

.remark.is-answering { color: var(--night); background: var(--gold); font-weight: 600 }
.remark.is-drowned_out { color: var(--night); background: var(--voice) }

@media (prefers-reduced-motion: reduce) {
  .climber { transition: none }
}
