.dates { display: grid; grid-template-columns: 22rem minmax(0, 1fr); align-items: start; gap: 1.25rem; }
.events a { color: var(--tint); font-weight: 600; text-decoration: none; overflow-wrap: anywhere; }
.events:empty { display: none; }

@media (max-width: 52rem) { .dates { grid-template-columns: minmax(0, 1fr); } }
