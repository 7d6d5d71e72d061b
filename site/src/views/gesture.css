.clicks { display: contents; }
.clicks :global(#sweeps) { cursor: crosshair; touch-action: none; }

.loops { overflow: visible; pointer-events: none; }

.loop {
  fill: color-mix(in srgb, var(--foreground) 6%, transparent);
  stroke: var(--foreground);
  stroke-width: 1.3;
  stroke-linejoin: round;
  vector-effect: non-scaling-stroke;
}

.loop.drawing { stroke-dasharray: 5 4; }

/* The pen and its keys only show for someone who's using the keyboard. */
.pen { visibility: hidden; pointer-events: none; }
.clicks :global(#sweeps:focus-visible) .pen { visibility: visible; }
.pen circle { fill: var(--paper); fill-opacity: 0.6; stroke: var(--foreground); stroke-width: 2; }
.pen.down circle { fill: var(--foreground); }
.pen text { font-size: 11.5px; font-weight: 600; fill: var(--foreground); }
