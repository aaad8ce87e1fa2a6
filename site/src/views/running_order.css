section { --track: clamp(3.75rem, 10vw, 7.5rem) }
header { display: flex; align-items: center; justify-content: space-between }
h2 { font-size: 1.25rem }
.scale { display: flex; justify-content: space-between; width: var(--track); margin-top: 0.5rem; font-size: 0.7rem }
.order, .others { gap: 0; margin: 0 0 0 calc(var(--track) + 0.875rem); padding: 0; list-style: none }
.others { min-height: 3rem }
h3 { margin-top: 1.5rem; font-size: 1.1rem }
.hint { margin-bottom: 0.5rem; font-size: 0.8rem }

:is(.order, .others) > :global(li) {
  position: relative;
  margin: 0;
  padding: 0.4rem 0;
  border: 0;
  border-top: 1px solid var(--border);
  border-radius: 0;
  background: var(--background);
}

.line {
  flex: 1;
  min-width: 0;
  display: grid;
  grid-template-columns: minmax(0, 1fr) auto minmax(7.5rem, auto);
  align-items: center;
  justify-items: end;
  gap: 0 0.5rem;
}
.settled { grid-template-columns: minmax(0, 1fr) auto auto auto }

svg { position: absolute; top: -1px; right: calc(100% + 0.875rem); width: var(--track); height: calc(100% + 1px); overflow: visible }
path { fill: none; stroke: var(--input); stroke-width: 1.5; vector-effect: non-scaling-stroke }
.dot { stroke: var(--mood); stroke-width: 14; stroke-linecap: round }

.about { display: grid; justify-self: start; overflow-wrap: anywhere }
b { font: 600 1.05rem/1.2 var(--font-book) }
small { color: var(--muted-foreground) }
.echo { color: var(--warning) }
.pages { font-variant-numeric: tabular-nums; white-space: nowrap }

@media (max-width: 34rem) {
  .line { grid-template-columns: minmax(0, 1fr) auto }
  .about { grid-row: span 2 }
  .settled { grid-template-columns: 1fr auto auto; row-gap: 0.25rem }
  .settled .about { grid-area: auto / 1 / auto / -1 }
}
