.welcome {
  position: absolute;
  inset: 0;
  display: grid;
  align-content: safe center;
  overflow-y: auto;
  scroll-padding-bottom: 6rem;
  justify-items: start;
  gap: min(1.1rem, 2vh);
  padding: 1rem clamp(1.25rem, 7vw, 7rem);
  background: linear-gradient(to right, rgb(6 13 20) 2.5rem, rgb(6 13 20 / 0.92) 29rem, transparent 54rem);
}

h1 { max-width: 5.6em; margin: 0; font-size: clamp(2.4rem, min(7vw, 12vh), 5.5rem); line-height: 0.98 }
em { font-size: 0.62em; color: var(--gold) }
p { max-width: 26rem; margin: 0; font: clamp(1rem, 2.4vh, 1.2rem)/1.45 var(--font-heading) }
.best { color: var(--gold) }
.row { margin-top: 0.6rem }
small { display: flex; align-items: center; gap: 0.5em; color: var(--dim) }

.join {
  height: auto;
  padding: 0.8rem 1.8rem;
  border: 0;
  border-radius: 2rem;
  font-size: 1.05rem;
  font-weight: 600;
  color: var(--night);
  background: var(--gold);
}

.join:hover { background: var(--cream) }

@media (width < 700px) {
  .welcome { align-content: safe end; padding-bottom: 2rem; background: linear-gradient(to top, rgb(6 13 20 / 0.96) 27rem, transparent 34rem) }
  h1 { max-width: none }
}

@media (height < 560px) {
  .welcome { padding-block: 0.5rem; background: rgb(6 13 20 / 0.88) }
  h1, p { max-width: 42rem }
}
