.masthead {
  display: flex;
  flex-wrap: wrap;
  align-items: center;
  gap: 0.4rem min(2rem, 1.5vw);
  padding: 0.5rem var(--gutter);
  background: var(--card);
  border-bottom: 3px double var(--rule);
}

h1 { margin: 0; font-size: 1.65rem; white-space: nowrap }
h1 i { color: var(--primary-text); font-weight: 400 }

dl { display: flex; gap: min(1.75rem, 2vw); margin: 0 auto 0 0 }
dt { font-size: 0.75rem; color: var(--muted-foreground); white-space: nowrap }
dd { margin: 0; font: 700 1.3rem/1.2 var(--font-heading) }
#today { color: var(--foreground); font-weight: 600 }

svg { display: block; width: 200px; max-width: 100%; margin-top: 2px }
rect { fill: var(--rule) }
rect.past { fill: var(--foreground) }
rect.now { fill: var(--primary-text) }

nav { display: flex }
.turn { display: flex; gap: 0.5rem }
.turn .primary { min-width: 10.5rem }

/* On a phone or a tablet, the button that's pressed most stays under the thumb. */
@media (max-width: 1000px) {
  .masthead { column-gap: 0.5rem }
  h1 { margin-right: auto; font-size: 1.4rem }
  dl { order: 1; gap: 1rem; width: 100%; justify-content: space-between }
  svg { width: 150px }

  /* Messages and the end of the page keep above this bar by --turn-bar-height in style.css. If you
     change its padding or its buttons, change that too. */
  .turn {
    position: fixed;
    inset: auto 0 0;
    z-index: 5;
    padding: 0.6rem var(--gutter);
    background: var(--card);
    border-top: 1px solid var(--rule);
  }

  .turn .primary { flex: 1 }
}
