.toolbar :global(input), .toolbar select { width: 10rem }
.signed { display: flex; gap: 0.5rem; align-items: center; font-weight: 400 }
.waiting { max-width: none; margin-top: -0.9rem }

.note { font: 1.02rem / 1.45 var(--font-heading); overflow-wrap: anywhere }
.note p { margin: 0 0 0.7em; white-space: pre-line }
.note .example { white-space: pre-wrap }
.note p:first-child { padding-right: 2rem; font-size: 1.2em; font-weight: 700 }

@media screen {
  .notes {
    display: grid;
    gap: 1rem;
    grid-template-columns: repeat(auto-fill, minmax(min(100%, 23rem), 1fr));
  }

  .sheet { position: relative; display: grid; grid-template-rows: 1fr auto; border-radius: 4px }
  .copy { position: absolute; top: 0.7rem; right: 0.7rem }
  .sheet .stack { --gap: 0.5rem }
  .sheet :global(textarea) { min-height: 0; border-style: dashed; resize: none }
  .held { font-size: 0.8rem }
}

/* Two families' notes never share a page. */
@media print {
  .sheet { padding: 1cm; border: 0; box-shadow: none }
  .sheet + .sheet { break-before: page }
  .note { font-size: 13pt }
}
