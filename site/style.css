@import "stet/look";

@palette { color: #1f6f78; gray: warm }

:root {
  --radius: 10px;
  --font-heading: "Iowan Old Style", "Palatino Linotype", Charter, Georgia, "Liberation Serif", serif;
  --desk: light-dark(#f6f2e9, #171614);
  --right: light-dark(#bfe0dc, #1d4a4d);
  --right-ink: light-dark(#2a6166, #9fd0cd);
  --miss: light-dark(#f5f1e8, #2b2926);
  --hatch: light-dark(#d9d4c8, #45423d);
  --red-pen: light-dark(#cf2e2e, #ff8a80);
}

@media screen {
  body, .shell { background: var(--desk) }
}

.shell > header { padding-inline: calc(max(0rem, (100% - 82rem) / 2) + clamp(0.6rem, 2vw, 1.5rem)) }

/* A tablet's top bar has no room for six screens and their icons. */
@media (48rem < width < 56rem) {
  .shell > header nav svg { display: none }
}

.desk {
  width: 100%;
  max-width: 82rem;
  margin-inline: auto;
  padding: 1.25rem clamp(0.6rem, 2vw, 1.5rem) 2.5rem;
}

.card { background: var(--card); min-width: 0 }

/* Each mistake has a highlighter colour. */
.ink-1 { --ink: light-dark(#ffd866, #7a5c00) }
.ink-2 { --ink: light-dark(#ffb3c7, #8a3350) }
.ink-3 { --ink: light-dark(#cdbcff, #56419e) }
.ink-4 { --ink: light-dark(#ffbc8a, #914615) }
.ink-5 { --ink: light-dark(#a9cdff, #27529b) }
.ink-6 { --ink: light-dark(#d3e66b, #55640f) }

.desk h2 { font: 700 1.25rem var(--font-heading); letter-spacing: 0 }
.quiz-bar p { max-width: none }
.quiz-bar h1 { overflow-wrap: anywhere }

@media print {
  .desk { padding: 0 }
  .mark, .band, .count { print-color-adjust: exact }
  .no-print, .shell > header, .toasts { display: none !important }
  /* One that's left open would be printed over every note, and may have the class list in it. */
  dialog { display: none !important }
}

@media (width < 40rem) {
  .desk .card:not(.group) { padding: 0.75rem }
}

.with-side { display: grid; gap: 1rem; align-items: start; grid-template-columns: minmax(0, 1fr) }

@media screen and (width >= 62rem) {
  .with-side { grid-template-columns: minmax(0, 1fr) 23rem }
}

.finding { --gap: 0.6rem; outline: none }
.finding > .muted { font-size: 0.8rem }

.doubt {
  --gap: 0.5rem;
  padding: 0.75rem;
  border-radius: var(--radius);
  background: var(--warning-soft);
}

.doubt h3 { font: 700 1em var(--font-sans) }
.doubt h3 span { font-weight: 400 }
.doubt .row { --gap: 0.35rem }

.question-dialog { width: min(44rem, 100vw - 1.5rem); max-width: none }
