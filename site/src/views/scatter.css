.scatter { --plot-height: 21.5rem; }

.clicks { display: contents; }
.scatter :global(#sweeps) { cursor: crosshair; touch-action: none; }

.loops { overflow: visible; pointer-events: none; }

.loop {
  fill: color-mix(in srgb, var(--foreground) 6%, transparent);
  stroke: var(--foreground);
  stroke-width: 1.3;
  stroke-linejoin: round;
  vector-effect: non-scaling-stroke;
}

.loop.drawing { stroke-dasharray: 5 4; }

/* The pen and its keys only show for someone who's using the keyboard. */
.pen { visibility: hidden; pointer-events: none; }
.scatter :global(#sweeps:focus-visible) .pen { visibility: visible; }
.pen circle { fill: var(--paper); fill-opacity: 0.6; stroke: var(--foreground); stroke-width: 2; }
.pen.down circle { fill: var(--foreground); }
.pen text { font-size: 11.5px; font-weight: 600; fill: var(--foreground); }

.weak-zone { fill: var(--weak); opacity: 0.06; }
.zone-name { font-size: 11.5px; font-weight: 600; fill: var(--weak); pointer-events: none; }

.dot { fill: var(--tone); stroke: var(--paper); stroke-width: 0.6; opacity: 0.28; }
.dot.lit { opacity: 0.95; }
.dot:hover { stroke: var(--foreground); stroke-width: 1.5; opacity: 1; }

@media (prefers-reduced-motion: no-preference) {
  .dot { transition: cx 0.6s ease-in-out; }
}

.caption { margin-top: -0.5rem; font-size: 0.82rem; color: var(--muted-foreground); text-align: center; }
