/* The longest caption lies here unseen and sets the height, whatever the font. The real one lies over
   it, so the stage never changes height under a call. notices.css places the notices by the anchor. */
.room { position: relative; display: grid; min-height: 3rem; font: 1.1rem/1.2 var(--font-heading); anchor-name: --caption }
.room::before { content: attr(data-call) }
.room::after { content: attr(data-timing) }

/* These have narrower lines, since a shorter caption may break less luckily. */
.room::before, .room::after { padding: 0 1rem; visibility: hidden }

.caption {
  position: absolute;
  inset: 0;
  display: grid;
  place-content: safe center;
  overflow: auto;
  margin: 0;
  padding: 0 0.5rem;
  text-align: center;
}

.timing { color: var(--gold) }

/* A notice takes the caption's place. The caption only turns clear, so a screen reader still reads it. */
:global(.game:has(.notices.in-play .toast)) .caption { opacity: 0 }

@media (width < 820px), (height < 560px) {
  .room { min-height: 2.6rem; font-size: 0.9rem }
}

@media (width < 700px) {
  .room { min-height: 4.4rem }
}

/* A phone on its side has no height to spare, so there a caption takes more only while it needs it. */
@media (height < 560px) and (orientation: landscape) {
  .room::before, .room::after { content: none }
  .caption { position: static }
}

/* The words follow a high-contrast theme, so they need its background. */
@media (forced-colors: active) {
  .room { background: Canvas }
}
