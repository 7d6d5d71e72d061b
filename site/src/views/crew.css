header { align-items: start; }
.controls { display: flex; flex: 1 1 27rem; flex-wrap: wrap; gap: 0.2rem 1rem; align-items: start; }

.lines { display: grid; grid-template-columns: minmax(0, 1fr) auto auto; gap: 0 0.8rem; margin-inline: -0.5rem; }

.line {
  display: grid;
  grid-column: 1 / -1;
  grid-template-columns: subgrid;
  gap: 0.25rem 0.8rem;
  align-items: center;
  padding: 0.3rem 0.5rem;
  text-align: start;
  white-space: normal;
}

.job { border-radius: 6px; }
.job:hover, .job[aria-pressed="true"] { background: color-mix(in srgb, var(--tone) 13%, transparent); }
.job[aria-pressed="true"] { box-shadow: inset 0 0 0 1.5px var(--tone); }
.job .name, .total { font-weight: 600; }
.nobodys { color: var(--muted-foreground); }
.job + .nobodys, .total { margin-top: 0.3rem; padding-top: 0.5rem; border-top: 1px solid var(--rule); }

.energy, .riyals { text-align: end; white-space: nowrap; font-variant-numeric: tabular-nums; }
.track { display: flex; grid-column: 1 / -1; height: 0.8rem; }
.track > span { min-width: 2px; border-radius: 3px; background: var(--tone); }

/* The figures stay beside their names, and the bars take the rest of the width. */
@media (width >= 44rem) {
  .lines { grid-template-columns: auto auto auto minmax(8rem, 1fr); column-gap: 1.5rem; }
  .line { column-gap: 1.5rem; }
  .track { grid-column: auto; }
}

@media (forced-colors: active) { .track > span { forced-color-adjust: none; } }
