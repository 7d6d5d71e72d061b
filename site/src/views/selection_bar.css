.selection-bar {
  position: sticky;
  top: 0;
  z-index: 5;
  display: flex;
  flex-wrap: wrap;
  gap: 0.4rem 0.6rem;
  align-items: center;
  margin-block: -0.55rem;
  padding-block: 0.5rem;
  background: var(--sand);
}

p { margin: 0; font-size: 1.05rem; }
.end { margin-inline-start: auto; background: var(--rule); }
.chip { border-radius: 2rem; background: var(--paper); }
