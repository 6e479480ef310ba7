/* The stair line is laid over the table, so every row and column has a size that's known here. */
.scroller { overflow-x: auto; container-type: inline-size; padding-bottom: 2px }

.board {
  --name: 7.5rem;
  --score: 4rem;
  --row: 1.7rem;
  --narrowest: 1.9rem;
  --column: clamp(var(--narrowest), (100cqw - var(--name) - var(--score)) / var(--columns), 4rem);
  position: relative;
  width: calc(var(--name) + var(--columns) * var(--column) + var(--score));
}

.marks { table-layout: fixed; width: 100%; border-collapse: separate; border-spacing: 0 }
.marks tr { background: none; border: 0 }

.marks :is(th, td) {
  height: var(--row);
  padding: 0;
  border: 0;
  font-size: 0.85rem;
  line-height: 1;
  text-align: center;
  vertical-align: middle;
  white-space: nowrap;
  overflow: hidden;
  font-variant-numeric: tabular-nums;
}

.marks .name {
  position: sticky;
  left: 0;
  z-index: 2;
  width: var(--name);
  padding-right: 0.6rem;
  background: var(--card);
  color: var(--foreground);
  font-weight: 500;
  text-align: right;
  text-overflow: ellipsis;
}

.marks .score { width: var(--score); color: var(--muted-foreground) }
.marks tfoot td { letter-spacing: -0.04em }

.marks :is(thead, tfoot) :is(.name, td) {
  color: var(--muted-foreground);
  font-size: 0.75rem;
  font-weight: 400;
}

.marks .question { color: var(--foreground); font-weight: 700 }

.question button {
  display: block;
  width: 100%;
  height: var(--row);
  border-radius: 5px;
  font: inherit;
  text-align: center;
  outline-offset: -2px;
}

.question button:hover { background: var(--accent) }
.marks .doubtful { border-radius: 5px; background: var(--warning-soft); color: var(--warning) }
.marks .cell { border: 1px solid var(--card); border-radius: 5px; cursor: default }

.stair-line {
  position: absolute;
  top: calc(2 * var(--row));
  left: var(--name);
  width: calc(var(--columns) * var(--column));
  max-width: none;
  height: calc(var(--rows) * var(--row));
  overflow: visible;
  pointer-events: none;
}

.stair-line polyline {
  fill: none;
  stroke: var(--foreground);
  stroke-width: 3;
  stroke-linejoin: round;
  stroke-linecap: round;
  vector-effect: non-scaling-stroke;
}

@media screen and (prefers-reduced-motion: no-preference) {
  .sliding :is(th, td) { animation: slide 900ms 150ms cubic-bezier(0.65, 0, 0.25, 1) backwards }
  .stair-line { animation: draw-down 500ms ease-out }
}

@keyframes slide {
  from { translate: calc(var(--across, 0) * var(--column)) calc(var(--down, 0) * var(--row)) }
}

@keyframes draw-down {
  from { clip-path: inset(-3px -3px 100% -3px) }
  to { clip-path: inset(-3px) }
}

@media (width < 40rem) {
  .board { --name: 3.6rem; --score: 2.4rem; --narrowest: 1.1rem; --row: 1.45rem }
  .marks :is(th, td) { font-size: 0.72rem }
  .marks .name { padding-right: 0.3rem }
  .marks :is(thead, tfoot) .name { font-size: 0.62rem }
  .marks tfoot tr td { height: 2.4rem; font-size: 0.62rem; writing-mode: vertical-rl }
  .marks .cell { border-radius: 3px }
}
