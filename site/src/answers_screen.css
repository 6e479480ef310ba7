.now { display: grid; grid-template-columns: 1fr auto; align-items: start }
.position { min-width: 0 }
.position h2 { font: 700 1.9rem / 1.2 var(--font-heading); overflow-wrap: anywhere }

/* This keeps its height, so that the keypad doesn't move under a finger. */
.position p { height: 2.8em; margin-top: 0.2rem; overflow: hidden; line-height: 1.4 }
.position b { margin-right: 0.25rem; color: var(--foreground) }

.keypad { display: grid; gap: 0.4rem; touch-action: manipulation }
.keypad > div { display: flex; gap: 0.4rem }
.keypad button { flex: 1 1 auto; padding-inline: 0.4rem }
.keypad .letters button { flex-basis: 0; height: 3.2rem; font-size: 1.3rem; font-weight: 700 }

.progress progress { width: 100% }

.keys { grid-template-columns: auto 1fr; gap: 0.5rem 0.9rem; align-items: baseline; margin: 0 }
.keys kbd { border-radius: 4px }
.keys :is(dt, dd) { margin: 0; padding: 0; border: 0 }

@media (width >= 62rem) {
  .keys { display: grid }
}

@media (width < 62rem) {
  .side { display: contents }
  .side > :first-child { order: -1 }
  .position h2 { font-size: 1.4rem }
  .position p { height: 1.4em; white-space: nowrap; text-overflow: ellipsis }
}

/* A phone held sideways has no room for the keypad above the grid, so they go side by side. */
@media screen and (30rem <= width < 62rem) and (height < 35rem) {
  .typing { grid-template-columns: minmax(0, 1fr) 17.5rem; gap: 0.5rem }
  .typing .card { --gap: 0.4rem; padding: 0.5rem }
  .side { --gap: 0.5rem; display: flex }
  .position h2 { font-size: 1.15rem; overflow: hidden; white-space: nowrap; text-overflow: ellipsis }
  .keypad .letters button { height: 2.75rem }
}
