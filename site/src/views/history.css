.history { --plot-height: 16rem; }
.history :global(#row-output) { cursor: pointer; }

.summary { color: var(--muted-foreground); }
.summary strong { color: var(--foreground); }

.picked { fill: var(--foreground); opacity: 0.09; }
.limited { fill: var(--limited); }
.storm { fill: var(--tone); opacity: 0.3; }
.day { fill: var(--foreground); }
.decline { stroke: var(--foreground); stroke-width: 1.4; opacity: 0.6; }

.stem { stroke: var(--tone); stroke-dasharray: 1 4; }
.rise { stroke: var(--tone); stroke-width: 3.5; stroke-linecap: round; }
.mark circle { fill: var(--tone); }
.mark text { font-size: 11px; font-weight: 700; fill: var(--paper); text-anchor: middle; dominant-baseline: central; }

.mark.hollow { --tone: var(--muted-foreground); }
.hollow circle { fill: var(--paper); stroke: var(--tone); }
.hollow text { fill: var(--foreground); }

.key-line { height: 2px; background: var(--muted-foreground); }
.key-dot { border-radius: 50%; background: var(--tone); }
.key-ring { border: 1px solid var(--muted-foreground); border-radius: 50%; }
.key-limited { height: 0.4rem; background: var(--limited); }
.key-storm { background: var(--tone); opacity: 0.4; }
