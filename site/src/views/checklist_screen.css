.sheet { --track: 40%; --track-end: 2rem; }
.heads { width: var(--track); margin: 0 var(--track-end) 0 auto; }
.rows { position: relative; margin-block: 0 1.75rem; border-bottom: 1px solid var(--rule); }
.checklist { margin: 0; padding: 0; list-style: none; }

/* The row has no padding of its own, so that its track lines up with the backdrop. */
.task {
  display: grid;
  grid-template-columns: minmax(0, 1fr) auto var(--track) calc(var(--track-end) - 1rem);
  align-items: center;
  column-gap: 1rem;
  margin: 0;
  border-top: 1px solid var(--rule);
}

.task .about { padding-inline-start: calc(var(--sheet-padding) + min(var(--depth), 6) * var(--indent, 1.5rem)); }

@media (max-width: 52rem) {
  .task { --indent: 0.75rem; grid-template-columns: minmax(0, 1fr) auto; column-gap: 0.5rem; padding-inline-end: var(--sheet-padding); }
}
