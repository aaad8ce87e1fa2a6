.members { display: flex; flex-wrap: wrap; gap: 0.35rem; margin: 0 0 1rem; padding: 0; list-style: none }

.members li {
  margin: 0;
  padding: 0.15rem 0.65rem;
  border: 1px solid var(--border);
  border-radius: 1rem;
  background: var(--card);
  font-size: 0.8rem;
}

.members b { color: var(--success) }
.title { font: 600 1rem/1.2 var(--font-book) }
.actions { display: flex; justify-content: end }
