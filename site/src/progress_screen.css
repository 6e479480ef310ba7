.since, h3, .results b { overflow-wrap: anywhere }
.muted { max-width: none }

.reviews {
  display: grid;
  gap: 1rem;
  align-items: start;
  grid-template-columns: repeat(auto-fill, minmax(min(100%, 24rem), 1fr));
}

.review { --gap: 0.5rem; break-inside: avoid }
h3 { margin: 0; font-size: 1.05rem }
ul { margin: 0; padding: 0; list-style: none }
li { margin: 0 }

.counts { display: flex; flex-wrap: wrap; gap: 0 0.9rem; font-size: 0.85rem }
.counts, .results small { color: var(--muted-foreground) }
.counts b { color: var(--foreground) }

.results li {
  display: grid;
  grid-template-columns: minmax(0, 1fr) 6rem minmax(0, 1.15fr);
  gap: 0.5rem;
  align-items: baseline;
  padding-block: 0.35rem;
  border-top: 1px solid var(--border);
}

.results b { font-weight: 600 }
.badge { justify-self: start; print-color-adjust: exact }
