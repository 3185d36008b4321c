.top, .alert { position: sticky; top: 0; z-index: 5 }
.alert { margin: 0; padding-inline: var(--gutter); border-radius: 0 }

main {
  display: grid;
  grid-template-columns: minmax(0, 1fr) 21.5rem;
  gap: 0.75rem;
  padding: 0.6rem var(--gutter) 2rem;
}

.trade, .book, .office { display: grid; grid-template: auto 1fr / minmax(0, 1fr); gap: 0.75rem; margin: 0; padding: 0 }

@media (max-width: 1000px) {
  main { grid-template-columns: minmax(0, 1fr); padding-bottom: 5rem }

  /* The masthead scrolls away here, and an alert stays in sight by itself. */
  .top, .office { display: contents }
}
