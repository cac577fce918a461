.cards {
  display: flex;
  gap: 0.75rem;
  margin: -0.375rem;
  padding: 0.375rem;
  overflow-x: auto;
  list-style: none;
  scrollbar-width: thin;
}

.cards li { display: grid; grid-template-columns: minmax(0, 1fr); flex: 1 0 13rem; min-width: 0; max-width: 22rem; margin: 0; }

.cards .more { flex: 0 0 6.5rem; }

.more button {
  display: grid;
  place-content: center;
  justify-items: center;
  gap: 0.25rem;
  border: 1px dashed var(--input);
  border-radius: var(--radius);
  color: var(--muted-foreground);
  font-size: 0.8125rem;
}

.event-card {
  display: flex;
  flex-direction: column;
  gap: 0.375rem;
  padding: 0.75rem 1rem;
  border: 1px solid var(--border);
  border-top: 4px solid var(--tint);
  border-radius: var(--radius);
  background: var(--card);
  color: inherit;
  text-decoration: none;
}

.event-card:hover { border-color: var(--tint); }
.event-card[aria-current] { border-color: var(--tint); background: color-mix(in oklab, var(--tint) 9%, var(--card)); }
.event-card.put-away { --tint: var(--muted-foreground); background: none; }

.when, small { display: flex; justify-content: space-between; gap: 0.5rem; color: var(--muted-foreground); font-size: 0.8125rem; }
.when b { color: var(--tint); }
.late { color: var(--late); font-weight: 600; }

strong { overflow: hidden; font: 600 1.2rem var(--font-heading); text-overflow: ellipsis; white-space: nowrap; }

progress { width: 100%; height: 5px; margin-top: auto; }
progress::-webkit-progress-value { background: var(--tint); transition: width 300ms; }
progress::-moz-progress-bar { background: var(--tint); }

@media print { .cards { display: none; } }
