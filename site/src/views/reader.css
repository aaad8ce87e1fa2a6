.baize {
  display: grid;
  grid-template: "back spread forward" ". caption ." / auto minmax(0, 1fr) auto;
  place-items: center;
  gap: 1rem;
  padding: 1.75rem 1.25rem 0.875rem;
  overflow: hidden;
  border-radius: 10px;
  background: radial-gradient(ellipse at 50% 30%, #ffffff1c, transparent 70%), var(--baize);
  color: #f1ebdc;
}

.spread {
  grid-area: spread;
  display: grid;
  grid-template-columns: 1fr 1fr;
  width: min(100%, max(28rem, 100dvh - 22.5rem) * 2 * var(--paper-width) / var(--paper-height));
  padding: 5px 8px;
  border-radius: 4px;
  background: #7d2727;
  box-shadow: 0 1rem 2rem #0007;
  perspective: 140rem;
}

button { border: 1px solid #fff4; border-radius: 50%; background: #fff1; color: inherit }
button:hover:enabled { background: #fff3 }
button:focus-visible { outline-color: white }
.back { grid-area: back }
.forward { grid-area: forward }

.caption { grid-area: caption; text-align: center; line-height: 1.35 }
.caption small { display: block; color: #c3cec5 }

@media (max-width: 56rem) {
  .baize {
    grid-template-areas: "spread spread spread" "back caption forward";
    padding: 0.875rem 0.5rem;
  }
}
