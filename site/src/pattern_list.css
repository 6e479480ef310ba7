.pattern {
  display: grid;
  grid-template-columns: auto 1fr;
  gap: 0.65rem;
  align-items: start;
  margin: -0.15rem -0.4rem;
  padding: 0.3rem 0.4rem;
  width: auto;
  border-radius: var(--radius);
  text-align: start;
}

.pattern:hover { background: var(--muted) }
.pattern[aria-pressed="true"] { background: color-mix(in srgb, var(--ink) 35%, transparent) }
.pattern :is(strong, small) { display: block }
.pattern small { color: var(--muted-foreground) }

.count {
  display: grid;
  place-items: center;
  width: 2rem;
  height: 2rem;
  border-radius: 6px;
  background: var(--ink);
  font-weight: 700;
}

.surprises { display: flex; flex-wrap: wrap; gap: 0.35rem; margin: 0; padding: 0; list-style: none }

.surprises li {
  margin: 0;
  padding: 0.1rem 0.6rem;
  border: 1px solid var(--border);
  border-radius: 1rem;
}

.surprises b { color: var(--red-pen) }
