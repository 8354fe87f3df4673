.figure {
  --shade: color-mix(in oklab, var(--voice) 66%, #1a1238);
  --pale: color-mix(in oklab, var(--voice) 32%, #fffaf0);
  --ink: #161226;
  display: block;
  width: 100%;
  overflow: visible;
  fill: var(--voice);
  stroke-linecap: round;
  stroke-linejoin: round;
  transition: filter 0.6s;
}

.shade { fill: var(--shade) }
.pale { fill: var(--pale) }
.ink { fill: var(--ink) }
.beak { fill: #ffcf6b }
.glass { fill: var(--pale); fill-opacity: 0.4; stroke: var(--pale); stroke-width: 0.8 }
.limb { fill: none; stroke: var(--shade); stroke-width: 4.2 }
.fine { fill: none; stroke: var(--shade); stroke-width: 1.8 }
.line { fill: none; stroke: var(--ink); stroke-width: 1.3 }
.spots { stroke: var(--pale); stroke-width: 2.4 }

.lid, .is-asleep .eye, .is-drowned_out .eye { display: none }
.is-asleep .lid, .is-drowned_out .lid { display: inline }
.is-asleep { filter: saturate(0.45) brightness(0.6) }

.creature { transform-origin: 32px 55px; transition: transform 0.25s }
.throat { transform-box: fill-box; transform-origin: center; transition: transform 0.2s }
.is-calling .creature, .is-answering .creature { transform: rotate(7deg) scale(1.12) }
.is-calling .throat, .is-answering .throat { transform: scale(1.35) }
.is-waiting .creature { transform: rotate(-7deg) }
.is-drowned_out .creature { transform: scale(1.06, 0.84) }
