.mark { transition: opacity 200ms }
.right { background: var(--right); color: var(--right-ink) }
.miss { background: var(--ink, var(--miss)); color: var(--foreground); font-weight: 700 }

.unreached {
  background: repeating-linear-gradient(135deg, transparent 0 4px, var(--hatch) 4px 5.5px);
}

.idle { color: var(--muted-foreground) }
.dimmed { opacity: 0.25 }

/* A ring that's a little uneven, as if by the teacher's pen. */
.surprising span {
  display: inline-grid;
  place-items: center;
  width: min(1.55rem, 100%);
  height: calc(var(--row, 1.7rem) - 0.35rem);
  border: 2px solid var(--red-pen);
  border-radius: 55% 45% 52% 48% / 48% 56% 44% 52%;
}

.legend {
  display: flex;
  flex-wrap: wrap;
  gap: 0.3rem 1rem;
  margin: 0;
  padding: 0;
  color: var(--muted-foreground);
  font-size: 0.8rem;
}

.legend li { display: flex; align-items: center; gap: 0.35rem; margin: 0 }

.legend i {
  display: grid;
  place-items: center;
  width: 1.8rem;
  height: 1.5rem;
  border-radius: 4px;
  font-style: normal;
}
