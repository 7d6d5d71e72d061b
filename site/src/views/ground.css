.ground {
  --glass: light-dark(#1c2c55, #26386e);
  --ink: light-dark(#6b5127, #cdb88f);

  position: relative;
  isolation: isolate;
  display: grid;
  flex: 1;
  grid-template-columns: repeat(3, 1fr) 1.5% 1fr;
  gap: 3.4rem 1.6%;
  padding: 0.9rem 2%;
  overflow: hidden;
  color: var(--ink);
  background: light-dark(#ecd9b0, #3a3330);
  border-radius: 8px;
}

svg { position: absolute; inset: 0; z-index: -1; width: 100%; height: 100%; }
path { fill: none; vector-effect: non-scaling-stroke; }
.dune { stroke: light-dark(#e4cd9c, #433b36); stroke-width: 14; }
.wadi { stroke: light-dark(#b9c4a0, #3f5148); stroke-width: 11; }
.road { stroke: light-dark(#cdb68b, #51473f); stroke-width: 18; }
.road-line { stroke: light-dark(#f6ebd2, #7a6d5f); stroke-dasharray: 7 7; }

.place { position: absolute; font-size: 0.72rem; font-style: italic; line-height: 1; translate: 0 -50%; }
.road-name { top: 48.5%; left: 3%; padding-inline: 0.3rem; background: light-dark(#cdb68b, #51473f); }
.wadi-name { top: 54.6%; right: 6%; }
.reference { top: 54.3%; left: 29%; display: flex; gap: 0.3rem; align-items: center; }
.reference::before { content: ""; width: 0.9rem; height: 0.55rem; background: #1b55b8; outline: 1px solid #fff; }

@media (width < 56rem) { .ground { min-height: 27rem; } }

.block { display: grid; gap: 4px; min-width: 0; }
.block-3, .block-7 { grid-column: 5; }

.strip { display: flex; gap: 3px; min-width: 0; min-height: 1rem; padding: 0; align-items: stretch; color: inherit; }
.strip:hover .glass, .strip[aria-current] .glass { outline: 2px solid var(--foreground); outline-offset: 0.5px; }
.name { flex: none; align-self: center; width: 1.25rem; font-size: 0.72rem; font-weight: 600; line-height: 1; }

.glass {
  position: relative;
  display: flex;
  flex: 1;
  gap: 1px;
  padding: 1.5px;
  background: #0b1330;
  border-radius: 2px;
  box-shadow: 1px 2px 2px #0004;
  transition: opacity 0.25s;
}

@media (width < 34rem) { .glass { gap: 0; } }

.quiet .glass { --glass: light-dark(#3f62ad, #26386e); opacity: 0.45; }

@media (forced-colors: active) {
  .glass, .reference::before { forced-color-adjust: none; }
  .quiet .glass { opacity: 0.7; }

  /* The look's border round every row would hide the open one's ring. */
  .strip { border: none; }
}
