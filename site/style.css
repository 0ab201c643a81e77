@import "stet/look";

@palette { color: #14707e; gray: warm }

:root {
  --font-heading: "Iowan Old Style", "Palatino Linotype", Palatino, Georgia, "Liberation Serif", serif;
  --radius: 0.55rem;
  --paper: light-dark(#f6f1e6, #110f0d);

  /* The colors of a hot spring: orange at its rim for short eruptions, and teal for long ones. */
  --short: light-dark(#cf6414, #f5a05a);
  --long: light-dark(#0f7183, #5cc6d6);
  --unsorted: light-dark(#5b6468, #b4bec2);
  --missed: light-dark(#7a4bb0, #c6a2f0);
  --watched: light-dark(#fdeec4, #453c24);
  --unwatched: light-dark(#efedf3, #1b1a24);
  --unwatched-line: light-dark(#e3e0ea, #262433);
}

html, body { background: var(--paper); }
h1, h2, h3 { font-family: var(--font-heading); }

.page { max-width: 76rem; margin-inline: auto; padding: 0 clamp(0.75rem, 3vw, 2rem) 3rem; }
.page > main { display: grid; grid-template-columns: minmax(0, 1fr); gap: 1.25rem; }

.lookout { display: grid; grid-template-columns: minmax(0, 1fr) 20.5rem; gap: 1.25rem; }
.panel { padding: clamp(0.9rem, 2.5vw, 1.4rem); border: 1px solid var(--border); border-radius: 1rem; background: var(--card); }

@media (max-width: 54rem) {
  .lookout { grid-template-columns: minmax(0, 1fr); }
}

/* These are shared by the charts. */
.kind-short { --kind: var(--short); }
.kind-long { --kind: var(--long); }
.kind-unsorted { --kind: var(--unsorted); }

.intro { display: flex; flex-wrap: wrap; justify-content: space-between; align-items: start; gap: 0.5rem 1rem; margin-bottom: 1.1rem; }
.intro h2 { margin: 0; font-size: 1.45rem; }
.intro p { max-width: 48rem; margin: 0.2rem 0 0; color: var(--muted-foreground); }

.legend { display: flex; flex-wrap: wrap; gap: 0.4rem 1.3rem; margin: 1rem 0 0; padding: 0; list-style: none; font-size: 0.82rem; color: var(--muted-foreground); }
.legend li { display: flex; align-items: center; gap: 0.4rem; margin: 0; }

.sections { padding-top: 0.5rem; }
.sections [role="tab"] { font-size: 1rem; }
.sections [role="tabpanel"] { padding-top: 1.2rem; }
.sections tr { --row-background: var(--card); }

.backup { justify-content: center; margin-top: 1.5rem; }
