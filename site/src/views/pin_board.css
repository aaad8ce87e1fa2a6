section { display: grid; grid-template-columns: minmax(0, 1fr); gap: 0.6rem }
h2 { font-size: 1.25rem; line-height: 2rem }
h3 { font-size: 1rem }
p { font-size: 0.8rem }

.tray {
  display: grid;
  grid-template-columns: minmax(0, 1fr) auto;
  align-items: center;
  gap: 0.35rem;
  padding: 0.5rem 0.7rem;
  border: 1px solid var(--border);
  border-radius: 8px;
  background: light-dark(#f3eee2, var(--sidebar));
}

.stories { grid-column: 1 / -1; min-height: 1rem }

.pinned-story {
  flex: 1;
  padding-left: 0.5rem;
  border-left: 3px solid var(--mood);
  line-height: 1.2;
  overflow-wrap: anywhere;
}

.pinned-title { font: 600 0.95rem/1.2 var(--font-book) }
.byline { display: block }
.choice { padding-block: 0.25rem }
