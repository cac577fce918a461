.sheet { --track: 40%; --track-end: 2rem; }
.heads { width: var(--track); margin: 0 var(--track-end) 0 auto; }
.outline { margin: 0; }

/* The thread is placed against the row, so that its indent doesn't shift it. */
.outline :global(.tree-row) {
  position: relative;
  height: auto;
  min-height: 3.4rem;
  padding-inline: 0.75rem calc(var(--track) + var(--track-end) + 1rem);
  border-top: 1px solid var(--rule);
  border-radius: 0;
  cursor: pointer;
}

.outline :global(.tree-arrow) {
  box-sizing: content-box;
  width: 1.6rem;
  padding-inline-start: calc(min(var(--depth), 6) * var(--indent, 1.5rem));
}

.outline :global(.tree-text) { display: flex; align-items: center; gap: 0.75rem; overflow: visible; white-space: normal; }

.words { display: grid; flex: 1; min-width: 0; padding-block: 0.4rem; overflow-wrap: anywhere; }
.title { font-weight: 500; }
.track { position: absolute; inset-block: 0; right: var(--track-end); display: grid; width: var(--track); }

.add { position: absolute; top: 50%; right: 0.25rem; translate: 0 -50%; }

.hint { max-width: none; margin: 0; padding: 0.75rem var(--sheet-padding); border-top: 1px solid var(--rule); font-size: 0.8125rem; }

@media (max-width: 52rem) {
  .outline :global(.tree-row) { --indent: 0.75rem; padding-inline: 0 2.5rem; }
  .track { display: none; }
}

@media print { .hint { display: none; } }
