.days { display: grid; gap: 0.4rem; --label: 8.25rem; }
.day { display: grid; grid-template-columns: var(--label) 1fr; align-items: center; }
.date { display: grid; line-height: 1.3; }
.date small { color: var(--muted-foreground); }

.hours { position: relative; height: 1.1rem; margin-left: var(--label); font-size: 0.75rem; color: var(--muted-foreground); }
.hours span { position: absolute; padding-left: 0.3rem; border-left: 1px solid var(--input); white-space: nowrap; }

.track {
  position: relative;
  height: 2.7rem;
  overflow: hidden;
  border-radius: 0.4rem;
  background: repeating-linear-gradient(-45deg, var(--unwatched-line) 0 2px, var(--unwatched) 2px 7px);
}

.track > * { position: absolute; }
.watched { inset-block: 0; background: var(--watched); }
.to-come { inset-block: 0; right: 0; border-left: 2px solid var(--foreground); background: var(--muted); }

/* An eruption is drawn as a plume, which is taller for a long one. */
.mark { bottom: 0; width: 9px; height: 68%; translate: -50%; border-radius: 50% 50% 45% 45% / 14% 14% 86% 86%; background: var(--kind); }
.mark.kind-long { height: 86%; }
.mark.kind-short { height: 50%; }
.mark.missed { border: 1.5px dashed var(--missed); background: color-mix(in srgb, var(--missed) 22%, transparent); }
.leeway { bottom: 0; height: 3px; min-width: 11px; translate: -50%; background: var(--kind); }

.wait { top: 50%; translate: -50% -50%; font-size: 0.72rem; font-variant-numeric: tabular-nums; cursor: default; }
.doubtful { font-style: italic; color: var(--muted-foreground); }

.legend .mark { height: 1.1rem; translate: none; }
.legend .mark.kind-short { height: 0.75rem; }
.legend .swatch { width: 1.4rem; height: 1rem; border-radius: 0.2rem; }

@media (max-width: 59rem) {
  .wait, .legend .numbers { display: none; }
}

@media (max-width: 44rem) {
  .day { grid-template-columns: 1fr; }
  .date { display: flex; justify-content: space-between; align-items: baseline; margin-block: 0.3rem 0.15rem; }
  .hours { margin-left: 0; }
  .hours span:nth-child(even) { display: none; }
  .track { height: 2rem; }
  .track .mark { width: 6px; border-width: 1px; }
}
