select { width: auto }

.groups {
  display: grid;
  gap: 1rem;
  grid-template-columns: repeat(auto-fill, minmax(min(100%, 19rem), 1fr));
}

.group {
  display: grid;
  grid-template-rows: auto 1fr auto;
  padding: 0;
  overflow: hidden;
  break-inside: avoid;
}

.band { padding: 0.7rem 1rem; background: var(--ink, var(--right)) }
.band h3 { margin: 0; font-size: 1.05rem; overflow-wrap: anywhere }
.band small { color: inherit }

ul { margin: 0; padding: 0.7rem 1rem; list-style: none }
li { margin: 0 }

.members li {
  display: flex;
  justify-content: space-between;
  align-items: baseline;
  gap: 1rem;
  padding-block: 0.15rem;
}

.members b { font-size: 1.05rem; font-weight: 600 }
.members small, .go-over { color: var(--muted-foreground) }
.go-over { border-top: 1px dashed var(--border); font-size: 0.8rem }
.ungrouped { max-width: none }
