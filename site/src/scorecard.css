.tally { display: flex; gap: 1.75rem; margin: 0; }
.tally div { display: flex; flex-direction: column-reverse; }
.tally dt { font-size: 0.82rem; color: var(--muted-foreground); }
.tally dd { margin: 0; font: 400 2.1rem / 1.15 var(--font-heading); }
.tally .hit { color: var(--success); }

figure { margin: 0 0 1.75rem; }
figcaption, .level span { font-size: 0.78rem; color: var(--muted-foreground); }
.chart { position: relative; display: flex; height: 13rem; margin: 0.75rem 0 0 2.25rem; }
.level { position: absolute; inset-inline: 0; border-top: 1px solid var(--border); }
.level.zero { border-color: var(--input); }
.level span { position: absolute; right: calc(100% + 0.5rem); translate: 0 -50%; }

.column { position: relative; flex: 1; max-width: 3rem; }
.column:hover { background: var(--muted); }
.bar { position: absolute; inset-inline: 18%; border-radius: 0.3rem; background: color-mix(in srgb, var(--kind) 28%, transparent); }
.outcome { position: absolute; left: 50%; width: min(0.55rem, 90%); aspect-ratio: 1; translate: -50% 50%; border-radius: 50%; background: var(--kind); }
.outcome.early, .outcome.late { rotate: 45deg; border-radius: 0; background: var(--destructive); }

.legend i { position: static; translate: none; }
.legend .bar { width: 0.7rem; height: 1.1rem; }
.legend .outcome { width: 0.55rem; }
