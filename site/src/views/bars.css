.bars {
  display: grid;
  flex: 1;
  grid-template-columns: auto 1fr auto;
  gap: 0 0.6rem;
  margin: -0.2rem -0.4rem;
}

.bar {
  display: grid;
  grid-column: 1 / -1;
  grid-template-columns: subgrid;
  align-items: center;
  min-height: 1.65rem;
  padding: 0 0.4rem;
  border-radius: 6px;
  text-align: start;
}

.bar:hover:enabled, .bar[aria-pressed="true"] { background: var(--highlight); }
.bar[aria-pressed="true"] .name { font-weight: 700; }
.filtered .bar[aria-pressed="false"] > :global(.stack-bar) { opacity: 0.35; }

.count { min-width: 4.6rem; font-size: 0.85rem; color: var(--muted-foreground); text-align: end; font-variant-numeric: tabular-nums; }
.count strong { color: var(--foreground); }
