.plan { --glass: light-dark(#1c2c55, #16203f); }

.strip { display: flex; gap: 3px; min-width: 0; min-height: 1.3rem; padding: 0; align-items: stretch; color: inherit; }
.strip:hover .glass, .strip[aria-current] .glass { outline: 2px solid var(--foreground); outline-offset: 0.5px; }
.name { flex: none; align-self: center; width: 1.25rem; font-size: 0.72rem; font-weight: 600; line-height: 1; }

.glass {
  position: relative;
  display: flex;
  flex: 1;
  gap: 1px;
  padding: 1.5px;
  background: #0b1330;
  border-radius: 2px;
  box-shadow: 1px 2px 2px #0004;
  transition: opacity 0.25s;
}

.quiet .glass { --glass: light-dark(#3f62ad, #16203f); opacity: 0.45; }
.cell { flex: 1; background: var(--glass); transition: background-color 0.25s; }
.cell.lit { background: var(--tone); }
.cell.gap { background: light-dark(#ecd9b0, #6c6058); clip-path: inset(40% 0); }
