.shortfall {
  display: grid;
  gap: 0.6rem;
  padding: 0.8rem 1rem;
  border-radius: 8px;
  background: var(--destructive-soft);
}

.shortfall button { border: 1px solid var(--input); background: var(--card); max-width: 100%; white-space: normal }
.shortfall button:hover { background: var(--accent) }

.brought-in { display: flex; align-items: center; justify-content: space-between; gap: 0.75rem }
