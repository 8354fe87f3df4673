header { position: relative; z-index: 1; display: flex; align-items: center; gap: 1.75rem; padding: 0.6rem 1rem }
h1 { flex: 1; margin: 0; font-size: 1.4rem }
p { margin: 0; white-space: nowrap; color: var(--dim) }
b { font-weight: 600; font-variant-numeric: tabular-nums; color: var(--gold) }
div { display: flex }

/* The layout changes at widths in ems, since a larger font runs out of room sooner. */
@media (width < 58.75em) {
  h1 { display: none }
  div { margin-left: auto }
}

/* Each figure keeps its width, so that a new one never moves the buttons to a second row. */
@media (width < 43.75em) {
  header { flex-wrap: wrap; gap: 0 0.6rem; padding: 0.3rem 0.2rem 0.3rem 0.7rem }
  p { line-height: 1.15 }
  b { display: block }
  #score, #beat { width: 6.5ch }
}

@media (width < 24em) {
  header { column-gap: 0.3rem }
}

/* Here the buttons may need that row, so they stay a fingertip's size in any font. */
@media (width < 22.5em) {
  button { width: 44px; height: 44px; min-width: 0; min-height: 0; padding: 0 }
}

/* The text shrinks at a width in pixels. Were it in ems, a larger font could give smaller text. */
@media (width < 700px) {
  header { font-size: 0.72rem }
}

@media (height < 560px) {
  header { padding-block: 0 }
}

/* The words follow a high-contrast theme, so they need its background. */
@media (forced-colors: active) {
  header { background: Canvas }
}
