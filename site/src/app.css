.app {
  display: grid;
  grid-template: "header header" auto "aside main" 1fr / 18rem minmax(0, 1fr);
  min-height: 100dvh;
}

header {
  grid-area: header;
  display: flex;
  align-items: center;
  flex-wrap: wrap;
  justify-content: space-between;
  gap: 0.25rem 1rem;
  padding: 0.6rem 1.25rem;
  border-bottom: 1px solid var(--border);
}

h1 {
  display: flex;
  align-items: center;
  gap: 0.5rem;
  font-size: 1.25rem;
  color: var(--primary-text);
}

aside {
  grid-area: aside;
  padding: 1.25rem;
  border-right: 1px solid var(--border);
  background: light-dark(#f3eee2, var(--sidebar));
}

main {
  grid-area: main;
  display: flex;
  flex-direction: column;
  gap: 0.75rem;
  width: min(100%, 78rem);
  margin-inline: auto;
  padding: 1.25rem 1.75rem 3rem;
}

/* On a narrow screen the settings are below the book, and this button leads to them. */
.to-settings { display: none }

@media (max-width: 56rem) {
  .to-settings { display: inline }
  .app { grid-template: "header" auto "main" 1fr "aside" auto / minmax(0, 1fr) }
  header, main { padding-inline: 0.875rem }
  h1 { font-size: 1.05rem }
  aside { border-right: 0 }
}
