.order-and-pins { display: grid; grid-template-columns: minmax(0, 1fr) 19rem; align-items: start; gap: 2.5rem }

@media (max-width: 76rem) {
  .order-and-pins { grid-template-columns: minmax(0, 1fr) }
}
