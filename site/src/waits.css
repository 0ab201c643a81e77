.waits { display: grid; grid-template-columns: minmax(0, 1fr) 17rem; align-items: start; gap: 1.5rem 2rem; }
figure { margin: 0; }

.plot { position: relative; height: 23rem; margin: 0.5rem 0.5rem 1.6rem 2.25rem; border-bottom: 1px solid var(--input); }
.plot > * { position: absolute; }
.plot span, .axis-title { font-size: 0.78rem; color: var(--muted-foreground); font-variant-numeric: tabular-nums; }
.axis-title { margin: 0; }
.below { text-align: center; }
.level { inset-inline: 0; border-top: 1px solid var(--border); }
.level span { position: absolute; right: calc(100% + 0.5rem); translate: 0 -50%; }
.length { top: calc(100% + 0.25rem); translate: -50%; }
.cut { inset-block: 0; border-left: 1px dashed var(--input); }
.band { background: color-mix(in srgb, var(--kind) 15%, transparent); }

.dot { width: 11px; height: 11px; border: 1px solid var(--card); border-radius: 50%; background: var(--kind); }
.dot.ignored { border: 1.5px solid var(--missed); background: none; }
.plot .dot { translate: -50% 50%; }
.plot .dot:hover { scale: 1.4; }
.legend .band { width: 1.4rem; height: 0.8rem; }

.lessons { display: grid; gap: 0.75rem; }
.lesson { padding: 0.9rem 1.1rem; border-radius: 0.7rem; background: color-mix(in srgb, var(--kind) 9%, transparent); }
.lesson h3 { margin: 0; font: 600 0.9rem var(--font-sans); }
.lesson p { margin: 0; }
.usual { font: 400 2.3rem / 1.3 var(--font-heading); color: var(--kind); }

@media (max-width: 54rem) {
  .waits { grid-template-columns: minmax(0, 1fr); }
  .plot { height: 17rem; }
}
