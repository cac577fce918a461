.weekdays { display: grid; grid-template-columns: repeat(7, minmax(0, 1fr)); gap: 0.25rem; }

.weekdays button {
  display: grid;
  gap: 0;
  height: auto;
  padding: 0.35rem 0;
  border: 1px solid var(--border);
  background: none;
  font-size: 0.8125rem;
}

.weekdays small { font-size: 0.6875rem; font-weight: 400; opacity: 0.8; }
.weekdays [aria-pressed=true] { border-color: transparent; background: var(--foreground); color: var(--card); }
.closures:empty { display: none; }
