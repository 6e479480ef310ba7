.mistake {
  display: grid;
  grid-template-columns: minmax(0, 1fr);
  gap: 0.3rem;
  margin-top: 0.4rem;
  padding-left: 0.7rem;
  border-left: 5px solid var(--ink);
}

.mistake :global(input) { font-weight: 600; text-overflow: ellipsis }
.mistake :global(textarea) { min-height: 0 }
