.three { display: grid; grid-template-columns: 1fr 1fr 1.4fr; gap: 0.5rem 0.75rem }
.three input:not([type="radio"]) { width: 100%; min-width: 0 }
.estimate { padding: 0.6rem 0.8rem; border-radius: var(--radius); background: var(--secondary) }
h2 { font-size: 1.4rem }

@media (max-width: 28rem) {
  .three { grid-template-columns: 1fr 1fr }
}
