.checklist { margin: 0; padding: 0; list-style: none; }

.task {
  display: grid;
  grid-template-columns: minmax(0, 1fr) 8.5rem;
  align-items: center;
  gap: 0.75rem;
  margin: 0;
  padding-inline: var(--sheet-padding);
  border-top: 1px solid var(--rule);
}

.task .about { padding-inline-start: calc(min(var(--depth), 6) * 1.5rem); }
