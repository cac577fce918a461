.series-name { margin: 0; color: var(--primary-text); font-size: 0.875rem; font-weight: 600; overflow-wrap: anywhere; }
