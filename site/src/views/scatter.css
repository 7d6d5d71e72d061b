.scatter { --plot-height: 21.5rem; }

.weak-zone { fill: var(--weak); opacity: 0.06; }
.zone-name { font-size: 11.5px; font-weight: 600; fill: var(--weak); pointer-events: none; }

.caption { margin-top: -0.5rem; font-size: 0.82rem; color: var(--muted-foreground); text-align: center; }
