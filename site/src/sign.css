.sign { display: grid; grid-template-rows: auto 1fr; gap: 1rem; min-height: 100dvh; padding: clamp(0.75rem, 2vw, 2rem); color: #fdf8ec; background: #081920; }
header { display: flex; flex-wrap: wrap; align-items: baseline; gap: 0.25rem 1.5rem; }
h1, .time { margin: 0; font: 400 clamp(1.5rem, 3.2vw, 3.2rem) var(--font-heading); }
.time { margin-inline-start: auto; }
a { color: #93a9ad; }

.boards { display: grid; grid-template-columns: repeat(auto-fit, minmax(min(34rem, 100%), 1fr)); gap: 1.25rem; }
.posting { display: grid; grid-template: 1fr auto / minmax(0, 1fr); gap: 0.6rem; }
.record { margin: 0; text-align: center; font-size: clamp(0.9rem, 1.3vw, 1.4rem); color: #b9cbcc; }
