.selection-bar {
  position: sticky;
  top: 0;
  z-index: 5;
  display: flex;
  flex-wrap: wrap;
  gap: 0.4rem 0.6rem;
  align-items: center;
  margin-block: -0.55rem;
  padding-block: 0.5rem;
  background: var(--sand);
}

p { margin: 0; font-size: 1.05rem; }
.end { margin-inline-start: auto; background: var(--rule); }
.chip { border-radius: 2rem; background: var(--paper); }

/* A job's long name gives way to the chips, since a second line would move the bars. */
@media (width >= 56rem) {
  p { flex: 1 1 15rem; max-width: max-content; overflow: hidden; text-overflow: ellipsis; white-space: nowrap; }
}
