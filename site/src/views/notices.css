.alert { max-width: none; }

.welcome, .lost {
  display: flex;
  flex-wrap: wrap;
  align-items: center;
  justify-content: space-between;
  gap: 0.5rem 1rem;
  padding: 0.5rem 0.5rem 0.5rem 1rem;
  border-radius: var(--radius);
  background: color-mix(in oklab, var(--primary-text) 11%, var(--background));
}

.welcome p { flex: 1 1 18rem; max-width: none; margin: 0; }
.lost { flex-wrap: nowrap; }
.lost p { max-width: none; margin: 0; overflow-wrap: anywhere; }
.welcome strong { font-weight: 600; }

@media print { .welcome, .lost { display: none; } }
