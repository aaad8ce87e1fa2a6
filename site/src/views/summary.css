section { display: grid; gap: 0.875rem }

.headline {
  display: flex;
  flex-wrap: wrap;
  align-items: center;
  justify-content: space-between;
  gap: 0.75rem 2rem;
}

h2 { display: flex; align-items: center; gap: 0.5rem; font-size: clamp(1.3rem, 4vw, 1.7rem) }
h2.short { color: var(--destructive) }

.sum { display: flex; align-items: baseline; gap: clamp(0.4rem, 1.5vw, 0.9rem); color: var(--muted-foreground) }
.sum span { font-size: 0.8rem; text-align: center }
.sum b { display: block; font: 600 1.7rem/1.15 var(--font-book); color: var(--foreground) }

.signatures {
  display: grid;
  grid-template-columns: repeat(auto-fit, minmax(calc(var(--pages) * 4px + 1.5rem), 1fr));
  gap: 0.25rem 0.5rem;
  margin: 0;
  padding: 0;
  list-style: none;
  text-align: center;
  color: var(--muted-foreground);
}

.signatures li { margin: 0 }
.signatures small { font-size: 0.7rem; color: inherit }
.signatures .over { color: var(--destructive); font-weight: 600 }

.bundle {
  display: flex;
  gap: 1px;
  height: 2.1rem;
  padding: 0 3px 3px;
  border-bottom: 2px solid;
  border-radius: 0 0 7px 7px;
}

.bundle span { flex: 1; display: flex; align-items: end; cursor: pointer }
.bundle .open { box-shadow: 0 2px var(--background), 0 7px var(--primary-text) }

i { flex: 1; height: 78%; border-radius: 2px; background: var(--mood) }
i.opens { height: 100% }
i.front { background: #a89f91 }
i.blank { box-shadow: inset 0 0 0 1px #a89f9188 }
.over i { opacity: 0.45 }
