.shine, .dust { position: absolute; inset: 1px; border-radius: 1px; }
.shine { background: repeating-linear-gradient(90deg, #1746a8 0 7px, #0f2f78 0 8px); }
.dust { background: #c48a35; transition: opacity 0.25s; }

.figure {
  z-index: 1;
  margin: auto;
  font-size: 0.76rem;
  font-weight: 600;
  line-height: 1;
  color: #fff;
  text-shadow: 0 0 3px #000;
  font-variant-numeric: tabular-nums;
}

/* A robot ends up parked at the end of each row that it finished, or wherever it stalled. */
.sweeper {
  --from: 0%;
  --to: 100%;

  position: absolute;
  inset-block: -2px;
  left: var(--to);
  width: 5px;
  translate: -50% 0;
  background: #7df3dc;
  border-radius: 2px;
  box-shadow: 0 0 0 1px #0b1330, 0 0 7px #7df3dc;
}

.returning { --from: 100%; --to: 0%; }
.stalled { --to: 16%; background: #ff5d5d; box-shadow: 0 0 0 1px #fff, 0 0 7px #ff5d5d; }

@keyframes cross {
  from { left: var(--from); visibility: hidden; }
}

@media (prefers-reduced-motion: no-preference) {
  .sweeper { animation-name: cross; animation-timing-function: linear; animation-fill-mode: backwards; }
}

.controls { display: flex; gap: 0.6rem; align-items: center; }
.controls input { flex: 1; min-width: 0; }
.date { width: 3.4rem; text-align: end; }
.night-log { min-height: 3em; align-items: start; }
