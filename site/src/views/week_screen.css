.day {
  display: grid;
  grid-template-columns: 11rem minmax(0, 1fr);
  margin: 0;
  padding: 0.25rem var(--sheet-padding);
  border-top: 1px solid var(--rule);
  break-inside: avoid;
}

.day h2 { margin: 0; padding-block: 0.5rem; font: 600 1.05rem/1.3 var(--font-heading); }
.day .badge { margin-inline-start: 0.25rem; font-family: var(--font-sans); }
.day ul { margin: 0; padding: 0; list-style: none; outline: none; }

.closed { background: var(--hatching); }
.closed h2 { color: var(--muted-foreground); font-weight: 400; }
.today { box-shadow: inset 4px 0 var(--primary-text); }
.carried-over { background: color-mix(in oklab, var(--late) 6%, var(--card)); }
.carried-over h2 { color: var(--late); }

.task { display: flex; align-items: center; justify-content: space-between; gap: 0.75rem; margin: 0; }
.quiet { margin: 0; padding-block: 0.55rem; color: var(--muted-foreground); }
.for { color: var(--tint); font-weight: 600; text-decoration: none; }
.of { color: var(--foreground); font-weight: 500; }
.for:hover { text-decoration: underline; }

.night {
  display: flex;
  align-items: center;
  gap: 0.5rem;
  margin-block: 0.375rem;
  padding: 0.5rem 0.75rem;
  border-radius: 6px;
  background: var(--tint);
  color: var(--card);
  font: 600 1.1rem var(--font-heading);
  text-decoration: none;
  overflow-wrap: anywhere;
}

.night :global(svg) { flex: none; }
.night small { display: block; color: inherit; font: 500 0.8125rem var(--font-sans); }

@media (max-width: 40rem) {
  .day:has(.task, .night) { grid-template-columns: minmax(0, 1fr); }
  .day:has(.task, .night) h2 { padding-bottom: 0; }
}

.sheet > header { flex-wrap: nowrap; }
.tools { flex: none; flex-wrap: nowrap; }

.only { display: block; color: var(--primary-text); font-size: 1.1rem; letter-spacing: normal; }
.alert { max-width: none; }
.narrowing { display: flex; align-items: center; gap: 0.625rem; }
.narrowing select { width: auto; min-width: 0; max-width: 26rem; text-overflow: ellipsis; }

@media print { .narrowing { display: none; } }
