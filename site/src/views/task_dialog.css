.timing { display: grid; grid-template-columns: 4.5rem 8.25rem minmax(0, 1fr); gap: 0.5rem; }
.timing > * { width: 100%; min-width: 0; }

.preview { margin: 0; padding: 0.5rem 0.75rem; border-radius: var(--radius); background: var(--closed); list-style: none; }
.preview li { display: flex; flex-wrap: wrap; justify-content: space-between; gap: 0 0.75rem; margin: 0; padding-block: 0.2rem; }
.preview b { color: var(--tint); font-weight: 600; overflow-wrap: anywhere; }
.preview span { color: var(--muted-foreground); }
.preview strong { color: var(--foreground); font-weight: 500; }

@media (max-width: 30rem) {
  .timing { grid-template-columns: 4.5rem minmax(0, 1fr); }
  .timing > :last-child { grid-column: 1 / -1; }
}
