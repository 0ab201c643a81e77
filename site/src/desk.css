.desk { display: flex; flex-direction: column; justify-content: space-between; gap: 1rem; }
.desk > * + * { padding-top: 1rem; border-top: 1px solid var(--border); }
[tabindex] { outline: none; }

h2 { margin: 0; font-size: 1.2rem; overflow-wrap: anywhere; }
p { margin: 0.25rem 0 0; }
.buttons { display: grid; grid-auto-flow: column; grid-auto-columns: minmax(0, 1fr); gap: 0.5rem; margin-top: 0.7rem; }
.buttons button { width: 100%; }

.stopwatch { display: grid; grid-template-rows: 4.25rem minmax(2.75rem, auto); gap: 0.5rem; }
.stopwatch p { margin: 0; text-align: center; }
.start, .stop { height: 100%; font-size: 1.1rem; }
.start { font-size: 1.35rem; }
.stopwatch .buttons { margin: 0; }
.elapsed { place-self: center; font: 400 3.4rem / 1 var(--font-heading); font-variant-numeric: tabular-nums; }
.paper p { margin: 0; }
