/* The longest caption lies here unseen and sets the height, whatever the font. The real one lies over
   it, so the stage never changes height under a call. */
.room { position: relative; display: grid; min-height: 3rem; font: 1.1rem/1.2 var(--font-heading); anchor-name: --caption }
.room::before { content: attr(data-call) }
.room::after { content: attr(data-timing) }

/* These have narrower lines, since a shorter caption may break less luckily. */
.room::before, .room::after { padding: 0 1rem; visibility: hidden }

.caption {
  position: absolute;
  inset: 0;
  display: grid;
  place-content: safe center;
  overflow: auto;
  margin: 0;
  padding: 0 0.5rem;
  text-align: center;
}

.timing { color: var(--gold) }

.cards { display: grid; grid-template-columns: repeat(8, minmax(0, 1fr)); gap: 0.5rem; padding: 0 1rem 1rem }

.animal {
  position: relative;
  display: flex;
  align-items: center;
  justify-content: center;
  gap: 0.5rem;
  padding: 0.5rem;
  border: 1px solid rgb(255 255 255 / 0.1);
  border-radius: var(--radius);
  color: inherit;
  background: rgb(255 255 255 / 0.04);
  cursor: pointer;
}

.animal:hover { background: rgb(255 255 255 / 0.09) }
.animal.answered { border-color: color-mix(in srgb, var(--gold) 55%, transparent) }
.animal[aria-pressed="true"] { border-color: var(--voice); background: color-mix(in srgb, var(--voice) 16%, transparent) }

.portrait { flex: none; width: min(2.5rem, 100%) }
.about { flex: 1; display: grid; gap: 2px; min-width: 0; text-align: left; white-space: nowrap }
.about strong { font: 500 0.9rem/1.15 var(--font-heading) }
.about small { display: flex; align-items: center; gap: 0.35rem; font-size: 0.7rem; color: var(--dim) }

path { fill: none; stroke: var(--voice); stroke-linecap: round; stroke-linejoin: round }
.tune { flex: none; width: 18px; height: 9px; overflow: visible; stroke-width: 18 }

.patience { height: 2px; background: var(--voice); opacity: 0 }
.patience.waiting { opacity: 1 }

.seal {
  position: absolute;
  inset: -7px -4px auto auto;
  display: grid;
  place-content: center;
  width: 19px;
  height: 19px;
  border-radius: 50%;
  font-size: 0.75rem;
  color: var(--night);
  background: var(--gold);
}

.lesson {
  position: absolute;
  inset-inline: 2.2rem 0;
  display: flex;
  flex-direction: column;
  border-block: 1px dashed color-mix(in srgb, var(--voice) 65%, transparent);
  background: linear-gradient(to right, rgb(6 13 20 / 0.85), rgb(6 13 20 / 0.75) 55%, rgb(6 13 20 / 0.1) 80%);
  pointer-events: none;
}

/* Words that are taller than their animal's range spill toward the middle of the forest. */
.lesson.low { flex-direction: column-reverse }

/* Only the words are over the calls. A dark edge keeps each letter clear, where a panel would hide
   the calls. It's made of shadows, since a text stroke leaves a hole round each dot. */
.lesson p {
  z-index: 1;
  display: grid;
  gap: 0.3rem;
  margin: auto 64% auto 1rem;
  text-shadow:
    1px 0 var(--night), -1px 0 var(--night), 0 1px var(--night), 0 -1px var(--night),
    2px 0 var(--night), -2px 0 var(--night), 0 2px var(--night), 0 -2px var(--night),
    1px 1px var(--night), -1px 1px var(--night), 1px -1px var(--night), -1px -1px var(--night),
    0 0 2px var(--night), 0 0 3px var(--night);
}

.lesson strong { font: 500 1.2rem/1.2 var(--font-heading); color: var(--voice) }
.lesson small { color: var(--dim) }
.lesson svg { position: absolute; left: 36%; top: 15%; width: 28%; height: 70%; stroke-width: 4 }
.track { stroke-dasharray: 0 9; stroke-opacity: 0.7 }
.pace { stroke: var(--cream); stroke-dasharray: 1 2; animation: trace linear 20 }

/* The stroke is drawn in the first half, which is as long as the animal's call. */
@keyframes trace {
  0% { stroke-dashoffset: 1 }
  50% { stroke-dashoffset: 0; opacity: 1 }
  100% { stroke-dashoffset: 0; opacity: 0 }
}

@media (prefers-reduced-motion: reduce) {
  .pace { animation-name: none }
}

/* The layout changes at widths in ems, which follow the browser's font. Text shrinks at widths in
   pixels, so that a larger font always gives larger text. */
@media (width < 77.5em) {
  .animal { flex-direction: column; gap: 0.2rem; padding: 0.35rem 0.2rem }
  .about { justify-items: center }
}

@media (width < 51.25em), (height < 560px) {
  .cards { gap: 0.25rem; padding: 0 0.5rem 0.5rem }
  .about { display: none }
  .portrait { width: min(2rem, 100%) }
}

@media (width < 1240px) {
  .about strong { font-size: 0.82rem }
  .lesson strong { font-size: 1rem }
  .lesson small { font-size: 0.75rem; line-height: 1.25 }
}

@media (width < 820px), (height < 560px) {
  .room { min-height: 2.6rem; font-size: 0.9rem }
  .lesson strong { font-size: 0.9rem }
  .lesson small { font-size: 0.7rem; line-height: 1.2 }
}

@media (height < 560px), (width < 19em) {
  .lesson small { display: none }
}

@media (width < 700px) {
  .room { min-height: 4.4rem }
}

/* A phone on its side has no height to spare, so there a caption takes more only while it needs it. */
@media (height < 560px) and (orientation: landscape) {
  .room::before, .room::after { content: none }
  .caption { position: static }
}

@media (width < 600px) {
  .lesson { background: linear-gradient(to right, rgb(6 13 20 / 0.9) 50%, rgb(6 13 20 / 0.2) 75%) }
  .lesson p { margin-inline: 0.4rem 40% }
  .lesson svg { left: 61%; width: 37% }
}
