header { position: relative; z-index: 1; display: flex; align-items: center; gap: 1.75rem; padding: 0.6rem 1rem }
h1 { flex: 1; margin: 0; font-size: 1.4rem }
p { margin: 0; white-space: nowrap; color: var(--dim) }
b { font-weight: 600; font-variant-numeric: tabular-nums; color: var(--gold) }
div { display: flex }

@media (width < 940px) {
  h1 { display: none }
  div { margin-left: auto }
}

@media (width < 700px) {
  header { gap: 0.6rem; padding: 0.3rem 0.2rem 0.3rem 0.7rem; font-size: 0.72rem }
  p { line-height: 1.15 }
  b { display: block }
  #score, #beat { min-width: 3.4em }
}

@media (height < 560px) {
  header { padding-block: 0 }
}
