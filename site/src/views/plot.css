.plot { position: relative; flex: 1; min-height: var(--plot-height, 12rem); user-select: none; }

svg {
  position: absolute;
  top: 0;
  left: 2.6rem;
  width: calc(100% - 2.6rem);
  height: calc(100% - 1.4rem);
  overflow: visible;
}

/* Browsers ring a drawing that has the focus, even if a click gave it. */
.plot :global(:focus:not(:focus-visible)) { outline: none; }

.grid { stroke: var(--rule); }
.tick { font-size: 11.5px; fill: var(--muted-foreground); pointer-events: none; }
.y { text-anchor: end; dominant-baseline: middle; }
.x { text-anchor: middle; }
