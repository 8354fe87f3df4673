@import "stet/look";

@palette { color: #ffd98a; gray: cool }

:root {
  --font-heading: "Iowan Old Style", "Palatino Linotype", Palatino, Georgia, "Liberation Serif", serif;
  --radius: 10px;
  --night: #060d14;
  --cream: #fff6e0;
  --dim: #b4bccb;
  --gold: #ffd98a;
  background: var(--night);
}

h1, h2 { font-weight: 500 }

/* Each voice has one color, wherever it's shown. */
.voice-player { --voice: var(--cream) }
.voice-howler { --voice: #ff7d55 }
.voice-toad { --voice: #d3dc4e }
.voice-owl { --voice: #63dd94 }
.voice-dove { --voice: #d2a4ff }
.voice-ladderbill { --voice: #ffb445 }
.voice-wren { --voice: #ff8fbe }
.voice-bat { --voice: #8fb2ff }
.voice-cicada { --voice: #66ece6 }

dialog { --popover: #101828; background: var(--popover) }

dialog h2 { font: 500 1.8rem/1.2 var(--font-heading); outline: none }

/* A tooltip may reach into the forest, so a press goes through it. */
.tip { pointer-events: none }
