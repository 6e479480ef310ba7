.skill-bar {
  display: inline-flex;
  gap: 0.5rem;
  align-items: center;
  font-variant-numeric: tabular-nums;
}

.skill-bar::before {
  content: "";
  width: 5rem;
  height: 0.55rem;
  border-radius: 1rem;
  background: linear-gradient(to right, var(--ring) var(--share), var(--accent) 0);
}
