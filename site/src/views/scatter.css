.scatter { --plot-height: 19rem; }

.weak-zone { fill: var(--weak); opacity: 0.06; }
.zone-name { font-size: 11.5px; font-weight: 600; fill: var(--weak); pointer-events: none; }

.dot { fill: var(--tone); stroke: var(--paper); stroke-width: 0.6; fill-opacity: 0.85; }

@media (prefers-reduced-motion: no-preference) {
  .dot { transition: cx 0.6s ease-in-out; }
}

.caption { margin-top: -0.5rem; font-size: 0.82rem; color: var(--muted-foreground); text-align: center; }
