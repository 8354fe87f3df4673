.cue { position: absolute; inset: 0 -2px 0 0; z-index: 1; border-right: 3px solid color-mix(in srgb, var(--gold) 60%, transparent); pointer-events: none }
.cue.due { border-color: var(--gold) }

.approach { position: absolute; inset: 0 -1px 0 auto; width: var(--scroll-width); will-change: translate }

.bar {
  position: absolute;
  inset: 0 0 0 auto;
  translate: 50%;
  background:
    linear-gradient(var(--gold) 0 0) center / 3px 100% no-repeat,
    color-mix(in srgb, var(--gold) 16%, transparent);
}

.due .bar { background-color: color-mix(in srgb, var(--gold) 36%, transparent) }

.count {
  position: absolute;
  inset: 0 -1px auto auto;
  width: 4.2rem;
  translate: 50%;
  border: 2px solid var(--gold);
  border-radius: 2rem;
  text-align: center;
  font-size: 1.35rem;
  line-height: 1.4;
  font-variant-numeric: tabular-nums;
  color: var(--gold);
  background: var(--night);
}

.due .count { color: var(--night); background: var(--gold); box-shadow: 0 0 18px 4px rgb(255 217 138 / 0.55) }
