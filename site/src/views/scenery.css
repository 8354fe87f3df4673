.scenery, .scenery > * { position: absolute; inset: 0; width: 100%; height: 100% }

/* The scenery has a layer of its own, so that it isn't painted again as the picture scrolls. */
.scenery { z-index: -1; will-change: transform; background: linear-gradient(#070b1e, #141a40 32%, #3c2c58 58%) }

/* Even the morning's sky is dark enough for the calls to stand out from it. */
.morning-sky { background: linear-gradient(#17365c, #3f4877 26%, #8a5470 46%, #c46f56 60%) }

.stars { stroke: white; stroke-linecap: round }
.nearest { fill: var(--night) }

.shadow {
  background:
    linear-gradient(to top, var(--night) 7%, transparent 24%),
    linear-gradient(to left, rgb(5 18 20 / 0.85), rgb(5 18 20 / 0.55) 20%, transparent 36%);
}

/* An upright screen shows only the middle of the scene. */
@media (orientation: portrait) {
  .sun { translate: -240px }
}

/* The calls keep their colors in a high-contrast theme, so the sky behind them has to as well. */
@media (forced-colors: active) {
  .scenery { forced-color-adjust: none }
}
