.stack-bar { display: flex; flex: none; height: 0.8rem; overflow: hidden; border-radius: 3px; background: var(--track); }
.stack-bar > span { background: var(--tone); }

@media (prefers-reduced-motion: no-preference) {
  .stack-bar > span { transition: width 0.3s; }
}

@media (forced-colors: active) {
  .stack-bar { forced-color-adjust: none; outline: 1px solid CanvasText; }
}
