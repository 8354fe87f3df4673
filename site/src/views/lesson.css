.lesson {
  position: absolute;
  inset-inline: 2.2rem 0;
  display: flex;
  flex-direction: column;
  border-block: 1px dashed color-mix(in srgb, var(--voice) 65%, transparent);
  background: linear-gradient(to right, rgb(6 13 20 / 0.85), rgb(6 13 20 / 0.75) 55%, rgb(6 13 20 / 0.1) 80%);
  pointer-events: none;
}

/* Words that are taller than their animal's range spill toward the middle of the forest. */
.lesson.low { flex-direction: column-reverse }

/* Only the words are over the calls. A dark edge keeps each letter clear, where a panel would hide
   the calls. It's made of shadows, since a text stroke leaves a hole round each dot. */
.lesson p {
  z-index: 1;
  display: grid;
  gap: 0.3rem;
  margin: auto 64% auto 1rem;
  text-shadow:
    1px 0 var(--night), -1px 0 var(--night), 0 1px var(--night), 0 -1px var(--night),
    2px 0 var(--night), -2px 0 var(--night), 0 2px var(--night), 0 -2px var(--night),
    1px 1px var(--night), -1px 1px var(--night), 1px -1px var(--night), -1px -1px var(--night),
    0 0 2px var(--night), 0 0 3px var(--night);
}

.lesson strong { font: 500 1.2rem/1.2 var(--font-heading); color: var(--voice) }
.lesson small { color: var(--dim) }
.lesson svg { position: absolute; left: 36%; top: 15%; width: 28%; height: 70%; stroke-width: 4 }
path { fill: none; stroke: var(--voice); stroke-linecap: round; stroke-linejoin: round }
.track { stroke-dasharray: 0 9; stroke-opacity: 0.7 }
.pace { stroke: var(--cream); stroke-dasharray: 1 2; animation: trace linear 20 }

/* The stroke is drawn in the first half, which is as long as the animal's call. */
@keyframes trace {
  0% { stroke-dashoffset: 1 }
  50% { stroke-dashoffset: 0; opacity: 1 }
  100% { stroke-dashoffset: 0; opacity: 0 }
}

@media (prefers-reduced-motion: reduce) {
  .pace { animation-name: none }
}

/* Text shrinks at widths in pixels, so that a larger font always gives larger text. */
@media (width < 1240px) {
  .lesson strong { font-size: 1rem }
  .lesson small { font-size: 0.75rem; line-height: 1.25 }
}

@media (width < 820px), (height < 560px) {
  .lesson strong { font-size: 0.9rem }
  .lesson small { font-size: 0.7rem; line-height: 1.2 }
}

/* On a phone the words need more of the width, and the stroke moves over. */
@media (width < 600px) {
  .lesson { background: linear-gradient(to right, rgb(6 13 20 / 0.9) 50%, rgb(6 13 20 / 0.2) 75%) }
  .lesson p { margin-inline: 0.4rem 40% }
  .lesson svg { left: 61%; width: 37% }
}

/* The small print goes where it wouldn't fit, which depends on the font, so this width is in ems. */
@media (height < 560px), (width < 19em) {
  .lesson small { display: none }
}
