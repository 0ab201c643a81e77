.masthead { display: flex; flex-wrap: wrap; align-items: center; gap: 0.6rem 1.75rem; padding-block: 1.1rem; }
h1 { display: flex; align-items: center; gap: 0.55rem; margin: 0; font-size: 1.4rem; }
h1 :global(svg) { color: var(--short); }
nav { display: flex; flex-wrap: wrap; align-items: center; gap: 0.25rem; }
nav a { padding: 0.35rem 0.9rem; border-radius: 2rem; color: inherit; text-decoration: none; overflow-wrap: anywhere; }
nav a:hover { background: var(--accent); }
nav a[aria-current] { background: var(--foreground); color: var(--paper); }
.tools { display: flex; gap: 0.25rem; margin-inline-start: auto; }

.example { display: flex; flex-wrap: wrap; align-items: center; gap: 0.2rem 1rem; margin: 0 0 -0.4rem; padding: 0.5rem 1rem; border-radius: 0.7rem; background: var(--watched); }
.example span { margin-inline-end: auto; }

.welcome { display: grid; justify-items: center; gap: 0.75rem; padding-block: 4rem; text-align: center; }
.welcome h2 { margin: 0; font-size: 1.8rem; }
.welcome p { max-width: 32rem; margin: 0; }

@media (max-width: 44rem) {
  h1 { font-size: 1.05rem; }
  .masthead { column-gap: 0; }
  nav { order: 1; width: 100%; }
}
