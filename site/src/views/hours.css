.hours { --made: light-dark(#27407c, #6f8fdc); --dust: #e0a040; }

.reckoning { min-height: 3em; margin-top: -0.4rem; color: var(--muted-foreground); }

.clean { fill: var(--dust); }
.made { fill: var(--made); }
.hatch, .limited .made { fill: var(--limited); }
.limited .clean { fill: url(#hatching); }

.key-made { background: var(--made); }
.key-dust { background: var(--dust); }
.key-limited { background: repeating-linear-gradient(135deg, var(--limited) 0 2px, transparent 0 4px); }
