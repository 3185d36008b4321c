.top, .alert { position: sticky; top: 0; z-index: 5 }
.alert { margin: 0; padding-inline: var(--gutter); border-radius: 0 }

main {
  display: grid;
  grid-template-columns: minmax(0, 1fr) 21.5rem;
  gap: 0.75rem;
  padding: 0.6rem var(--gutter) 2rem;
}

.trade, .book, .office { display: grid; grid-template: auto 1fr / minmax(0, 1fr); gap: 0.75rem; margin: 0; padding: 0 }

.trade, .office { align-self: start }

/* The desk is taller than the street and the chart, so the whole list goes beside it if it fits. */
@media (min-width: 1280px) {
  main { grid-template-rows: auto 1fr }
  .office { grid-row: span 2 }
}

@media (max-width: 1000px) {
  main { grid-template-columns: minmax(0, 1fr); padding-bottom: calc(var(--turn-bar-height) + 1rem) }

  /* The masthead scrolls away here, and an alert stays in sight by itself. */
  .top, .office { display: contents }
}
