.stage {
  position: relative;
  display: grid;
  grid-template-columns: 1fr clamp(118px, 23%, 340px);
  cursor: crosshair;
  touch-action: none;
  user-select: none;
  -webkit-user-select: none;
  outline: none;
}

.past {
  /* The picture and the cue both move by this in 20 s, so they keep pace. A narrow screen shows less
     of the past, so that calls keep their shapes. */
  --scroll-width: max(100%, 720px);
  position: relative;
  display: grid;
  border-right: 1px solid rgb(255 246 224 / 0.22);
}

.register {
  position: absolute;
  left: 0.5rem;
  margin: 4px 0;
  padding-right: 0.2rem;
  border-right: 1px solid rgb(255 255 255 / 0.22);
  writing-mode: vertical-rl;
  text-align: center;
  font-size: 0.68rem;
  letter-spacing: 0.18em;
  text-transform: uppercase;
  color: rgb(255 255 255 / 0.75);
}

/* The line also shows that the stage has the keyboard's focus. */
.aim { position: absolute; inset-inline: 0; height: 1px; opacity: 0; background: linear-gradient(to right, transparent, rgb(255 246 224 / 0.4)); transition: opacity 0.2s }
.stage:is(:hover, :focus) .aim { opacity: 0.8 }
.stage .aim.calling { opacity: 1 }
.aim span { position: absolute; right: 1rem; bottom: 0.4rem; font-size: 0.75rem; white-space: nowrap; font-variant-numeric: tabular-nums; text-shadow: 0 1px 4px var(--night) }

.aim::after {
  content: "";
  position: absolute;
  inset: -5px -6px auto auto;
  width: 11px;
  height: 11px;
  border: 1.5px solid var(--cream);
  border-radius: 50%;
  transition: scale 0.12s, box-shadow 0.12s;
}

.aim.calling::after { scale: 1.5; background: var(--cream); box-shadow: 0 0 16px 6px rgb(255 217 138 / 0.65) }

.trail { position: absolute; inset: 0; width: 100%; height: 100%; opacity: 0; transition: opacity 0.8s; pointer-events: none }
.trail.calling { opacity: 0.55; transition: none }
.trail polyline { fill: none; stroke: var(--cream); stroke-width: 2; stroke-linejoin: round; stroke-linecap: round; vector-effect: non-scaling-stroke }

@media (width < 600px) {
  .aim:not(.calling) span { opacity: 0 }
}

/* In a large font, capitals would run from one register into the next. */
@media (height >= 560px) and (height < 35em) {
  .register { letter-spacing: 0; text-transform: none }
}

@media (height < 560px) {
  .register { font-size: 0.55rem; letter-spacing: 0.04em }
}

/* The forest tells things by color, so it keeps its own in a high-contrast theme. */
@media (forced-colors: active) {
  .stage { forced-color-adjust: none }
}
