.cards { display: grid; grid-template-columns: repeat(8, minmax(0, 1fr)); gap: 0.5rem; padding: 0 1rem 1rem }

.animal {
  position: relative;
  display: flex;
  align-items: center;
  justify-content: center;
  gap: 0.5rem;
  padding: 0.5rem;
  border: 1px solid rgb(255 255 255 / 0.1);
  border-radius: var(--radius);
  color: inherit;
  background: rgb(255 255 255 / 0.04);
  cursor: pointer;
}

.animal:hover { background: rgb(255 255 255 / 0.09) }
.animal.answered { border-color: color-mix(in srgb, var(--gold) 55%, transparent) }
.animal[aria-pressed="true"] { border-color: var(--voice); background: color-mix(in srgb, var(--voice) 16%, transparent) }

.portrait { flex: none; width: min(2.5rem, 100%) }
.about { flex: 1; display: grid; gap: 2px; min-width: 0; text-align: left; white-space: nowrap }
.about strong { font: 500 0.9rem/1.15 var(--font-heading) }
.about small { display: flex; align-items: center; gap: 0.35rem; font-size: 0.7rem; color: var(--dim) }

path { fill: none; stroke: var(--voice); stroke-linecap: round; stroke-linejoin: round }
.tune { flex: none; width: 18px; height: 9px; overflow: visible; stroke-width: 18 }

.patience { height: 2px; background: var(--voice); opacity: 0 }
.patience.waiting { opacity: 1 }

.seal {
  position: absolute;
  inset: -7px -4px auto auto;
  display: grid;
  place-content: center;
  width: 19px;
  height: 19px;
  border-radius: 50%;
  font-size: 0.75rem;
  color: var(--night);
  background: var(--gold);
}

/* The layout changes at widths in ems, which follow the browser's font. Text shrinks at a width in
   pixels, so that a larger font always gives larger text. */
@media (width < 77.5em) {
  .animal { flex-direction: column; gap: 0.2rem; padding: 0.35rem 0.2rem }
  .about { justify-items: center }
}

@media (width < 51.25em), (height < 560px) {
  .cards { gap: 0.25rem; padding: 0 0.5rem 0.5rem }
  .about { display: none }
  .portrait { width: min(2rem, 100%) }
}

@media (width < 1240px) {
  .about strong { font-size: 0.82rem }
}

/* The cards tell things by color, so they keep theirs in a high-contrast theme. */
@media (forced-colors: active) {
  .cards { forced-color-adjust: none }
}
