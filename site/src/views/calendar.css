.months {
  display: grid;
  grid-template-columns: repeat(auto-fit, minmax(min(18rem, 100%), 1fr));
  align-items: start;
  gap: 1.5rem 2rem;
  margin: 0;
  padding: var(--sheet-padding);
  border-top: 1px solid var(--rule);
}

.month { display: grid; grid-template-columns: repeat(7, minmax(0, 1fr)); gap: 3px; }
.month h2 { grid-column: 1 / -1; margin: 0 0 0.25rem; font: 600 1.1rem var(--font-heading); }
.month small { color: var(--muted-foreground); font-size: 0.75rem; text-align: center; }

.day {
  display: grid;
  place-content: center;
  justify-items: center;
  gap: 2px;
  width: 100%;
  height: 2.6rem;
  padding: 0;
  border-radius: 6px;
  font-variant-numeric: tabular-nums;
}

.day:hover { background: var(--rule); }
.day.closed { background: var(--hatching); color: var(--muted-foreground); }
.day.today { box-shadow: inset 0 0 0 2px var(--foreground); font-weight: 700; }
.day.night { background: var(--tint); color: var(--card); font-weight: 700; }

.dots { display: flex; gap: 2px; height: 6px; }
.dots i { width: 6px; height: 6px; border-radius: 50%; background: var(--tint); }
.dots .done { opacity: 0.35; }
.night .dots i { background: var(--card); }
