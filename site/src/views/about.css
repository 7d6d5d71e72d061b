.about { width: 38rem; max-width: calc(100vw - 1.5rem); }
h2 { outline: none; }
h3 { margin-block: 1rem 0.4rem; font-size: 1rem; }
h2 + p { color: inherit; }

dl { display: block; margin-block: 1rem; padding-left: 0.9rem; border-left: 3px solid var(--primary); }
dt { font-weight: 600; color: var(--foreground); }
dd { margin: 0 0 0.6rem; color: var(--muted-foreground); }
