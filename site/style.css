@import "stet/look";

@palette { color: #ffd98a; gray: cool }

:root {
  --font-heading: "Iowan Old Style", "Palatino Linotype", Palatino, Georgia, "Liberation Serif", serif;
  --radius: 10px;
  --night: #060d14;
  --cream: #fff6e0;
  --dim: #b4bccb;
  --gold: #ffd98a;
  background: var(--night);
}

h1, h2 { font-weight: 500 }

/* Each voice has one color, wherever it's shown. */
.voice-player { --voice: var(--cream) }
.voice-howler { --voice: #ff7d55 }
.voice-toad { --voice: #d3dc4e }
.voice-owl { --voice: #63dd94 }
.voice-dove { --voice: #d2a4ff }
.voice-ladderbill { --voice: #ffb445 }
.voice-wren { --voice: #ff8fbe }
.voice-bat { --voice: #8fb2ff }
.voice-cicada { --voice: #66ece6 }

dialog { --popover: #101828; background: var(--popover) }

dialog h2 { font: 500 1.8rem/1.2 var(--font-heading); outline: none }

/* Over a dialog, notices keep clear of its buttons. */
.toasts { --toasts-inset: auto 1rem 8rem auto }

/* During play they borrow the caption's room, where they hide neither the forest nor a control. A
   browser that has no anchors puts them at the foot of the window. */
.toasts.in-play {
  --toasts-inset: auto 0 0;
  display: flex;
  flex-wrap: wrap;
  flex-direction: row;
  place-content: safe end center;
  gap: 0 0.25rem;
  width: auto;
  height: auto;
  max-width: none;
  padding: 0 0.5rem;
  overflow: auto;
  pointer-events: none;
}

@supports (anchor-name: --caption) {
  .toasts.in-play { --toasts-inset: anchor(--caption top) 0 anchor(--caption bottom) }
}

.in-play .toast {
  flex: 1 1 20rem;
  max-width: 40rem;
  margin: 0;
  padding: 0 0.5rem;
  font-size: 0.85rem;
  line-height: 1.15;
  box-shadow: none;
  animation: none;
  pointer-events: auto;
}

.in-play .toast:only-child { margin-bottom: 0.25rem; padding-block: 0.25rem }
.game:has(.in-play .toast) .caption { opacity: 0 }

/* A tooltip may reach into the forest, so a press goes through it. */
.tip { pointer-events: none }

/* The pictures tell things by color, so they keep theirs in a high-contrast theme. The words around
   them follow the theme, and need its background. */
@media (forced-colors: active) {
  .scenery, .stage, .cards { forced-color-adjust: none }
  .game header, .room { background: Canvas }
}
