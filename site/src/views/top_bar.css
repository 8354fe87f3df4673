header { position: relative; z-index: 1; display: flex; align-items: center; gap: 1.75rem; padding: 0.6rem 1rem }
h1 { flex: 1; margin: 0; font-size: 1.4rem }
p { margin: 0; white-space: nowrap; color: var(--dim) }
b { font-weight: 600; font-variant-numeric: tabular-nums; color: var(--gold) }
div { display: flex }

@media (width < 700px) {
  header { gap: 0.8rem; padding: 0.3rem 0.2rem 0.3rem 0.7rem; font-size: 0.78rem }
  h1 { display: none }
  p { white-space: normal; line-height: 1.15 }
  div { margin-left: auto }
}

@media (height < 560px) {
  header { padding-block: 0 }
}
