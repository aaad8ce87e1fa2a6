.settling {
  display: grid;
  grid-template-columns: auto minmax(0, 1fr) auto;
  align-items: center;
  gap: 0.6rem;
  padding: 0.4rem 0.5rem 0.4rem 0.8rem;
  border: 1px solid var(--border);
  border-radius: 8px;
  color: var(--muted-foreground);
}

.settled { border-color: var(--primary-text); background: var(--card); color: var(--foreground) }
b { color: var(--primary-text) }
