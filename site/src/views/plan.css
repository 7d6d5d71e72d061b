.cell { flex: 1; background: var(--glass); transition: background-color 0.25s; }
.cell.lit { background: var(--tone); }
.cell.gap { background: light-dark(#ecd9b0, #6c6058); clip-path: inset(40% 0); }
