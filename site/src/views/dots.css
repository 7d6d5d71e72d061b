.dot { fill: var(--tone); stroke: var(--paper); stroke-width: 0.6; opacity: 0.28; }
.dot.lit { opacity: 0.95; }
.dot:hover { stroke: var(--foreground); stroke-width: 1.5; opacity: 1; }

@media (prefers-reduced-motion: no-preference) {
  .dot { transition: cx 0.6s ease-in-out; }
}
