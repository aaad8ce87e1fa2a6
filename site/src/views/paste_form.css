.paste { width: min(40rem, 100vw - 2rem); max-width: none }
textarea { min-height: 8rem; max-height: 40dvh }
h2 { font-size: 1.4rem }

.differing { margin: 0; padding: 0; border: 1px solid var(--border); border-radius: var(--radius) }
.differing li { display: grid; margin: 0; padding: 0.5rem 0.75rem; overflow-wrap: anywhere }
.differing li + li { border-top: 1px solid var(--border) }
