.scroller {
  --name: 8.5rem;
  --row: 1.9rem;
  overflow: auto;
  /* The cursor is kept clear of the headings, with the next line in sight. */
  scroll-padding: calc(3 * var(--row)) 2.5rem calc(1.5 * var(--row)) calc(var(--name) + 2.5rem);
}

.entry {
  width: max-content;
  border-collapse: separate;
  border-spacing: 0;
  outline: none;
  user-select: none;
}

.entry thead { position: sticky; top: 0; z-index: 2; background: var(--card) }
.entry tr { background: none }

.entry :is(th, td) {
  width: 2.6rem;
  height: var(--row);
  padding: 0;
  border: 0;
  font-size: 0.95rem;
  line-height: 1;
  text-align: center;
  vertical-align: middle;
}

.entry td { border: solid var(--border); border-width: 0 1px 1px 0; font-weight: 600; cursor: cell }

/* A firmer line after every fifth question helps the eye to keep its place. */
.entry td:nth-of-type(5n) { border-right-color: var(--input) }

.entry th { color: var(--muted-foreground); font-size: 0.8rem; font-weight: 500 }

.entry .name {
  position: sticky;
  left: 0;
  width: var(--name);
  max-width: var(--name);
  padding-right: 0.6rem;
  border-right: 1px solid var(--input);
  overflow: hidden;
  background: var(--card);
  text-align: right;
  text-overflow: ellipsis;
  white-space: nowrap;
}

.entry .name[scope="row"] { color: var(--foreground); font-size: 0.875rem }

.entry .key td {
  border-bottom: 2px solid var(--input);
  background: var(--right);
  color: var(--right-ink);
}

.entry tbody .current :is(td, .name) { background: var(--selected) }
.entry :is(th.current, .current .name) { color: var(--primary-text); font-weight: 700 }

.entry td[aria-selected="true"] { outline: 2px dashed var(--input); outline-offset: -2px }

.entry:focus tr td[aria-selected="true"] {
  outline: 3px solid var(--primary-text);
  outline-offset: -3px;
  background: var(--card);
}

@media screen {
  .scroller { max-height: max(16rem, 100dvh - 13.5rem) }
}

@media screen and (width < 62rem) {
  .scroller { --name: 5.5rem; max-height: max(12rem, 100dvh - 27rem) }
}

/* Beside the keypad, the whole grid fits in the window, so the page needn't follow the cursor. */
@media screen and (30rem <= width < 62rem) and (height < 35rem) {
  .scroller {
    max-height: max(8.5rem, 100dvh - var(--look-bars) - 6.5rem);
    scroll-padding-inline: calc(var(--name) + 5%) 5%;
  }
}
