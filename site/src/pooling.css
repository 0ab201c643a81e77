/* Only the middle scrolls, so that the answers stay in reach. */
.question { width: min(34rem, 100vw - 1.5rem); max-width: none; }
.question[open] { display: grid; grid-template: auto minmax(0, 1fr) auto / minmax(0, 1fr); gap: 0.75rem; }
.question > * { margin: 0; }
header { display: flex; justify-content: space-between; align-items: start; gap: 0.5rem; }
header button { flex: none; }
h2 { margin: 0; overflow-wrap: anywhere; }

.news { overflow-y: auto; overflow-wrap: anywhere; }
.news > p { margin: 0 0 0.6rem; }
summary { font-weight: 600; }
ul { margin: 0; padding: 0; list-style: none; }
li { margin: 0; padding-block: 0.35rem; }
li + li { border-top: 1px solid var(--border); }
.told { display: flex; gap: 0.5rem; margin: 0; }
.told b { flex: 0 0 4.2rem; font-weight: 500; color: var(--muted-foreground); }
.told small { display: block; }
