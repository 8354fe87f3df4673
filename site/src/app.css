.forest {
  position: relative;
  isolation: isolate;
  display: grid;
  grid-template: auto minmax(240px, 1fr) / minmax(0, 1fr);
  min-height: 100dvh;
  overflow: clip;
  color: var(--cream);
  background: var(--night);
}
