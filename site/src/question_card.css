article {
  display: grid;
  grid-template-columns: minmax(0, 1fr);
  gap: 0.6rem;
  container-type: inline-size;
}

article :global(input:not([type="checkbox"])) { width: 100%; min-width: 0; text-overflow: ellipsis }

.top {
  display: grid;
  grid-template-columns: 2.6rem minmax(0, 1fr) 11rem auto;
  gap: 0.5rem;
  align-items: center;
}

.top h3 { margin: 0; font: 700 1.15rem var(--font-heading) }
.top > :global(input) { font-weight: 600 }
.top > :global(input)::placeholder { font-weight: 400 }

.choices {
  display: grid;
  gap: 0.35rem 0.5rem;
  grid-template-columns: repeat(auto-fill, minmax(min(100%, 24rem), 1fr));
}

.choice {
  display: grid;
  grid-template-columns: auto minmax(0, 1fr) 2.6rem;
  gap: 0.4rem;
  align-items: center;
  min-height: 2.5rem;
  padding: 0 0.5rem 0 0.6rem;
  border-radius: 8px;
  background: color-mix(in srgb, var(--ink, var(--miss)) 55%, transparent);
}

.choice.right { background: var(--right); color: var(--right-ink) }
.choice label { display: flex; gap: 0.45rem; align-items: center; width: 2.4rem; font-weight: 700 }

.choice :global([role="combobox"]) {
  padding-inline: 0.4rem;
  border-color: transparent;
  background: none;
  box-shadow: none;
}

.choice :global([role="combobox"]:is(:hover, :focus)) {
  border-color: var(--input);
  background: var(--card);
}

.verdict { padding-inline: 0.45rem; font-weight: 600 }

.chosen {
  display: flex;
  gap: 0.2rem;
  align-items: center;
  font-size: 0.85rem;
  font-variant-numeric: tabular-nums;
}

.status { margin: 0; white-space: normal }

@container (width < 30rem) {
  .top { grid-template-columns: 2.6rem minmax(0, 1fr) auto }
  .top > :global(input) { order: 1; grid-column: 1 / -1 }
}
