.sizes :global(tr:has([aria-pressed="true"])) { --row-background: var(--selected) }
.specimen { width: 4.75rem; font-family: var(--font-book); font-weight: 400 }
.specimen[aria-pressed="true"] { background: var(--primary); color: var(--primary-foreground) }
.difference { padding-block: 0.3rem; font-size: 0.825rem }
