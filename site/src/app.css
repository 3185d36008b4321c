main {
  display: grid;
  grid-template-columns: minmax(0, 1fr) 21.5rem;
  gap: 0.75rem;
  padding: 0.75rem var(--gutter) 2rem;
}

.trade { display: grid; gap: 0.75rem; grid-template: auto 1fr / minmax(0, 1fr) }
