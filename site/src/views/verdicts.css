.robots { display: grid; grid-template-columns: repeat(2, minmax(0, 1fr)); gap: 0.5rem; margin-inline: -0.4rem; }

@media (width >= 40rem) { .robots { grid-template-columns: repeat(3, minmax(0, 1fr)); } }
@media (width >= 77rem) { .robots { grid-template-columns: repeat(6, minmax(0, 1fr)); } }

.robot {
  --plot-height: 10rem;

  display: grid;
  grid-template-rows: auto var(--plot-height) 1fr;
  gap: 0.6rem;
  padding: 0.6rem 0.9rem 0.6rem 0.5rem;
  border-radius: 8px;
}

.robot.blamed { background: color-mix(in srgb, var(--blame) 8%, transparent); }
.robot > header { display: flex; flex-wrap: wrap; gap: 0.2rem 0.5rem; align-items: center; }
h3 { margin: 0; font-size: 1rem; }

.corner { fill: var(--weak); opacity: 0.08; }
.even { stroke: var(--muted-foreground); stroke-dasharray: 3 3; opacity: 0.6; }
.shared-row { fill: var(--muted-foreground); opacity: 0.6; }

/* A few rows may go against any robot, so they're only colored for one that's blamed. */
.blamed .outdone { fill: var(--blame); opacity: 0.8; }

.grounds { font-size: 0.88rem; line-height: 1.4; color: var(--muted-foreground); }
