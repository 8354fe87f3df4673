.help { width: min(36rem, 100vw - 1rem); max-width: none }

p { color: inherit }
ul { display: grid; gap: 0.55rem; padding: 0 }
li { display: flex; align-items: center; gap: 1rem; margin: 0 }

/* Each mark has a dark ground of its own, since a high-contrast theme may turn the dialog white. */
svg { flex: none; width: 48px; fill: none; stroke: #63dd94; stroke-linecap: round; background-color: var(--popover) }

/* A gradient of one color is a tint that can lie over that ground, and over only part of it. */
.cue, .solo { background-image: linear-gradient(rgb(255 217 138 / 0.2) 0 0) }

.voice { stroke: var(--cream); stroke-width: 4 }
.cue { stroke: var(--gold); stroke-width: 3; background-position: center; background-size: 50% 100%; background-repeat: no-repeat }
.solo { stroke: var(--cream); stroke-width: 4 }
.haze { stroke: rgb(255 226 168 / 0.3); stroke-width: 18; stroke-linecap: butt }
.wait { stroke-width: 3; stroke-dasharray: 0 9 }
.answer { stroke: var(--gold); stroke-width: 2 }
