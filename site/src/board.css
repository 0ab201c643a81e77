.board {
  position: relative;
  isolation: isolate;
  overflow: hidden;
  container-type: inline-size;
  display: flex;
  flex-direction: column;
  justify-content: space-between;
  gap: 5rem;
  min-height: 23rem;
  border-radius: 1rem;
  color: #fdf8ec;
  background: linear-gradient(#0d2b3a, #174a5a 32%, #3f7178 50%, #c99a6b 66%);
}

.notice { padding: 1.75rem 2rem 0; text-shadow: 0 1px 12px #0d2b3a99; }
h2 { font: 600 clamp(0.85rem, 2cqi, 1.6rem) var(--font-sans); letter-spacing: 0.16em; text-transform: uppercase; color: #f6c88a; }
.headline { margin: 0.4rem 0 0.5rem; font: 400 clamp(1.7rem, 7.2cqi, 7rem) / 1.1 var(--font-heading); }
.detail { max-width: min(27em, 62cqi); font-size: clamp(1rem, 2.2cqi, 2rem); line-height: 1.45; }
.headline .when { display: inline-block; }
.detail .when { white-space: nowrap; }

.strip { padding: 2.5rem 2rem 1.1rem; background: linear-gradient(transparent, #0a1f28e6 55%); }
.track { position: relative; height: 0.4rem; border-radius: 1rem; background: #ffffff2e; }
.elapsed { height: 100%; border-radius: inherit; background: #ffffff8c; }
.window { position: absolute; inset-block: -0.3rem; border-radius: 1rem; background: #f6b25e; box-shadow: 0 0 1rem #f6b25e80; }
.now { position: absolute; inset-block: -0.5rem; width: 2px; translate: -50%; background: white; }
.now span { position: absolute; bottom: 100%; translate: -50%; font-size: 0.75rem; }
.basis { display: flex; flex-wrap: wrap; justify-content: space-between; gap: 0 1.5rem; margin-top: 0.9rem; font-size: clamp(0.85rem, 1.5cqi, 1.3rem); color: #d5e2e0; }

@media (max-width: 34rem) {
  .board {
    --ground: 3rem;
    gap: 6.5rem;
    background: linear-gradient(to top, #c99a6b calc(var(--ground) + 5rem), #3f7178 calc(var(--ground) + 7.5rem), #174a5a calc(var(--ground) + 11rem), #0d2b3a);
  }

  .headline { font-size: 8.6cqi; }
  .notice, .strip { padding-inline: 1.1rem; }
  .detail { max-width: none; }

  /* A rough time takes more lines, and has no strip, so the picture moves down clear of them. */
  .is-rough { --ground: 0rem; padding-bottom: 15rem; }
}
