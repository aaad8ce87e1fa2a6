.mood { display: inline-flex; align-items: center; gap: 0.35em; white-space: nowrap }
.mood::before { content: ""; flex: none; width: 0.7em; height: 0.7em; border-radius: 50%; background: var(--mood) }
