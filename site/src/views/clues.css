.clue-list { display: grid; grid-template-columns: repeat(auto-fill, minmax(min(20rem, 100%), 1fr)); gap: 0.1rem; margin-inline: -0.5rem; }

.clue {
  display: grid;
  grid-template-columns: auto auto 1fr auto;
  gap: 0.1rem 0.5rem;
  align-items: center;
  align-content: start;
  padding: 0.25rem 0.5rem;
  border-radius: 8px;
  text-align: start;
  white-space: normal;
}

.clue::before { content: ""; width: 0.7rem; height: 0.7rem; border-radius: 50%; background: var(--tone); }
button.clue:hover, .clue[aria-pressed="true"] { background: color-mix(in srgb, var(--tone) 13%, transparent); }
.clue[aria-pressed="true"] { box-shadow: inset 0 0 0 1.5px var(--tone); }

.count { font: 600 1.15rem/1 var(--font-heading); }
.cost { font-size: 0.8rem; font-weight: 600; white-space: nowrap; font-variant-numeric: tabular-nums; }
.advice { grid-column: 2 / -1; font-size: 0.85rem; font-weight: 400; line-height: 1.3; color: var(--muted-foreground); }
.nothing { padding-block: 1.5rem; color: var(--muted-foreground); }

@media (forced-colors: active) { .clue::before { forced-color-adjust: none; } }
