input { width: 3.75rem; min-width: 0; min-height: 1.9rem; padding: 0 0.4rem; text-align: right }
.proof-note { display: block; white-space: normal }
.proof-note button { font-size: inherit }
