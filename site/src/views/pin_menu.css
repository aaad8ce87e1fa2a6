.pinned { background: var(--selected); color: var(--primary-text) }
