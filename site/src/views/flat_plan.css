header {
  display: flex;
  flex-wrap: wrap;
  align-items: baseline;
  justify-content: space-between;
  gap: 0.5rem;
  margin: 1.5rem 0 1rem;
}

h2 { font-size: 1.25rem }
header p { gap: 0.25rem 0.8rem; font-size: 0.8rem }

.plan {
  display: grid;
  grid-template-columns: repeat(auto-fill, minmax(5rem, 1fr));
  gap: 0.6rem 0.8rem;
  margin: 0;
  padding: 0;
  list-style: none;
}

li { margin: 0 }
button { display: block; width: 100%; padding: 0; background: none; text-align: center; cursor: pointer }
small { display: block; font-size: 0.7rem; line-height: 1.25; overflow-wrap: anywhere }
.numbers { margin-top: 0.3rem; color: var(--muted-foreground) }
.starts { font: italic 0.8rem/1.1 var(--font-book); color: var(--foreground) }

.pair { display: grid; grid-template-columns: 1fr 1fr; outline-offset: 2px }
button:hover .pair { outline: 2px solid var(--input) }
button[aria-current="true"] .pair { outline: 2px solid var(--primary-text) }

.sheet {
  position: relative;
  aspect-ratio: var(--paper-width) / var(--paper-height);
  background: #fffdf7;
  box-shadow: 0 0 0 1px #d9d1c0, 0 2px 4px #0002;
}

.right { grid-column: 2 }
.blank { background: repeating-linear-gradient(135deg, #fffdf7 0 4px, #e9e2d2 4px 5px) }
.over { background: #f9d9d4 }

.ink { position: absolute; inset: 11% 14% }
.ink span { display: block; height: calc(100% * var(--lines) / var(--page-lines)) }
.lines { background: repeating-linear-gradient(var(--mood) 0 1px, transparent 1px 3px) }

.heading {
  --lines: var(--heading-lines);
  background: linear-gradient(var(--mood, #a89f91) 0 0) center 30% / 70% 4px no-repeat;
}
