textarea { min-height: 8rem; max-height: 40dvh }
h2 { font-size: 1.4rem }
