.settings {
  display: grid;
  grid-template-columns: repeat(auto-fit, minmax(14rem, 1fr));
  align-items: start;
  gap: 1.75rem;
}

section { display: grid; grid-template-columns: minmax(0, 1fr); gap: 0.65rem }

h2 {
  display: flex;
  justify-content: space-between;
  padding-bottom: 0.3rem;
  border-bottom: 1px solid var(--input);
  font-size: 1.1rem;
}

h2 span { color: var(--primary-text) }
.pair { display: grid; grid-template-columns: 1fr 1fr; gap: 0.65rem }
select, input:not([type="checkbox"]) { width: 100%; min-width: 0 }

@media (min-height: 50rem) {
  .settings { position: sticky; top: 1.25rem }
}
