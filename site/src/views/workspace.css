.order-and-pins { display: grid; grid-template-columns: minmax(0, 1fr) 19rem; align-items: start; gap: 2.5rem }

.empty { margin-block: 12dvh }
.empty h2 { font-size: 1.7rem }

@media (max-width: 76rem) {
  .order-and-pins { grid-template-columns: minmax(0, 1fr) }
}
