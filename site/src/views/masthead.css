.masthead {
  position: relative;
  isolation: isolate;
  display: grid;
  gap: 1.1rem;
  padding: 1.1rem var(--gutter) 0.9rem;
  color: #f7f1e6;
  background: linear-gradient(#0d1430, #27285a 40%, #8a4d52 75%);
}

.skyline { position: absolute; inset: 0; z-index: -1; width: 100%; height: 100%; }
.skyline circle { fill: #fff; opacity: 0.45; }
.far-dunes { fill: #2b2342; }
.near-dunes { fill: #191730; }

.heading { display: flex; flex-wrap: wrap; gap: 0.75rem 2rem; justify-content: space-between; }
h1 { font-size: 1.65rem; line-height: 1.15; }
hgroup p { margin: 0.15rem 0 0; color: #d9d3e6; }

nav { display: flex; flex-wrap: wrap; gap: 0.5rem; align-items: start; }
nav > * { color: inherit; background: #ffffff14; border-color: #ffffff40; }
nav > :hover { background: #ffffff2b; }

.totals { display: grid; grid-template-columns: repeat(4, auto); gap: 0.6rem 1.5rem; margin: 0; }
dt { font-size: 0.8rem; color: #f2c48d; }
dd { margin: 0; }
dd strong { margin-right: 0.2rem; font: 600 1.4rem/1.2 var(--font-heading); white-space: nowrap; }
dd span { font-size: 0.85rem; color: #c9c3d9; }

@media (width < 62rem) { dd span { display: block; } }
@media (width < 40rem) { .totals { grid-template-columns: 1fr 1fr; } }
