.scene { position: absolute; inset: 0; z-index: -1; width: 100%; height: 100%; overflow: visible; }

.plume, .water { transition: scale 1.5s ease-out; }
.plume { scale: 0.8; }
.water { scale: 0; }
.is-splashing .plume { scale: 0.95; }
.is-splashing .water { scale: 0.7 0.2; }
.is-playing .plume { scale: 1.5 1.25; }
.is-playing .water { scale: 1; }

.puff { animation: rise 9.1s linear infinite; }
.jet { fill: none; stroke: #f2fbff; stroke-width: 6; stroke-linecap: round; opacity: 0.65; animation: surge 0.7s ease-in-out infinite alternate; }

@keyframes rise {
  from { transform: scale(0.3); opacity: 0.9; }
  50% { transform: translate(6px, -130px) scale(1.1); opacity: 0.55; }
  to { transform: translate(55px, -250px) scale(2); opacity: 0; }
}

@keyframes surge {
  from { transform: scaleY(0.8); }
}

@media (prefers-reduced-motion: reduce) {
  .puff, .jet { animation-play-state: paused; }
}

/* On a phone the words take the full width, so the picture shrinks to fit under them. */
@media (max-width: 34rem) {
  .scene { inset-block: auto var(--ground); height: 15rem; }
}
