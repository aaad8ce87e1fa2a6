.members { display: flex; flex-wrap: wrap; gap: 0.35rem; margin: 0 0 1rem; padding: 0; list-style: none }

.members li {
  margin: 0;
  padding: 0.15rem 0.65rem;
  border: 1px solid var(--border);
  border-radius: 1rem;
  background: var(--card);
  font-size: 0.8rem;
}

.members b { color: var(--success) }
.title { font: 600 1rem/1.2 var(--font-book) }
.length { display: inline-flex; align-items: center; gap: 0.5rem }
.outside { display: block; white-space: normal }
.actions { display: flex; justify-content: end }

/* Nine columns fit beside the settings on a small laptop only if they're set close. */
@media (48rem < width <= 84rem) {
  .submissions :global(td), .submissions :global(th) { min-width: 0; padding-inline: 0.3rem; font-size: 0.8rem }
  .title { font-size: 0.9rem }
}
