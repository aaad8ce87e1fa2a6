article {
  container-type: inline-size;
  aspect-ratio: var(--paper-width) / var(--paper-height);
  position: relative;
  overflow: hidden;
  background: linear-gradient(var(--outward), #5a432540, #5a43250d 5%, transparent 14%), var(--paper);
  color: var(--paper-ink);
}

.verso { --outward: to left; --lift: 14deg; grid-column: 1; transform-origin: right }
.recto { --outward: to right; --lift: -14deg; grid-column: 2; transform-origin: left }

@media (prefers-reduced-motion: no-preference) {
  article { animation: settle 220ms ease-out }
}

@keyframes settle {
  from { transform: rotateY(var(--lift)) }
}

/* A point is 0.3528 mm, and the page's width on the screen stands for its width on paper. */
.text-block {
  --point: calc(100cqw * 0.3528 / var(--paper-width));
  --size: calc(var(--point) * var(--half-points) / 2);
  --line: calc(var(--size) * var(--leading-percent) / 100);
  position: absolute;
  inset: 0;
  display: flex;
  flex-direction: column;
  width: calc(var(--point) * var(--text-width));
  height: calc(var(--line) * var(--page-lines));
  margin: auto;
  font: var(--size) / var(--line) var(--font-book);
  text-align: center;
  overflow-wrap: anywhere;
}

h3 { font-size: 1.7em; font-weight: 400; line-height: 1.15 }

header {
  flex: none;
  height: calc(var(--line) * var(--heading-lines));
  align-content: center;
  overflow: hidden;
}

.byline { font-style: italic }

.byline::before {
  content: "";
  display: block;
  width: 2.5em;
  margin: 0.7em auto 0.5em;
  border-top: 0.2em solid var(--mood, #8f2d2d);
}

.prose {
  flex: none;
  display: flex;
  flex-direction: column;
  height: calc(var(--line) * var(--lines));
  overflow: hidden;
  color: #6b6157;
  text-align: justify;
  hyphens: auto;
  user-select: none;
}

.prose p { text-indent: 1.2em; text-wrap: wrap }

/* A story's last page shows the end of the stand-in, so that it closes with a whole sentence. */
.ending { justify-content: flex-end }

.running-head, .folio { position: absolute; inset-inline: 0; font-size: 0.85em }
.running-head { top: -2.6em; font-variant: small-caps; letter-spacing: 0.08em }
.folio { bottom: -2.8em }
.running-head, .entry-title, .contents i { overflow: hidden; white-space: nowrap; text-overflow: ellipsis }

.half-title { margin-top: 30%; font-size: 1.2em; letter-spacing: 0.18em; text-transform: uppercase }
.book-title { margin-top: 28%; font-size: 2.8em }
.imprint { margin-top: auto; font-variant: small-caps; letter-spacing: 0.1em }
.credits { margin-top: auto; font-size: 0.85em; text-align: left }
.blank { margin: auto; font-style: italic; letter-spacing: 0.1em; color: #a3988a }

.contents-heading { flex: none; height: calc(var(--line) * 4); align-content: center }
.contents { margin: 0; padding: 0; list-style: none }
.contents li { height: calc(var(--line) * 1.75); margin: 0 }

.contents button {
  display: grid;
  grid-template: "title leader page" "author author author" / minmax(0, auto) minmax(1em, 1fr) auto;
  align-items: baseline;
  gap: 0 0.4em;
  width: 100%;
  min-height: 0;
  padding: 0;
  background: none;
  color: inherit;
  font: inherit;
  line-height: 1.1;
  text-align: left;
  cursor: pointer;
}

.contents button::after { content: ""; grid-area: leader; border-bottom: 1px dotted #a3988a }
.contents button:hover { color: #8f2d2d }
.entry-page { grid-area: page }
.contents i { grid-area: author; font-size: 0.78em; color: #6b6157 }
