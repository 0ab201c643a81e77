.entry { width: min(34rem, 100vw - 1.5rem); max-width: none; }
.pair { display: grid; grid-template-columns: repeat(auto-fit, minmax(min(13rem, 100%), 1fr)); gap: 0.4rem 0.75rem; }
.pair small { grid-column: 1 / -1; }
