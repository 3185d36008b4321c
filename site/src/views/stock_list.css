section { grid-column: 1 / -1; min-width: 0; padding: 0.8rem 1rem 0 }
p { margin: 0.2rem 0 0.5rem; font-size: 0.85rem }
.link { white-space: nowrap }
.badge { margin-left: 0.5rem }

@media (min-width: 1280px) {
  section { grid-column: 1 }
  section :global(th button) { height: auto; padding-block: 0.3rem; white-space: normal; text-align: end }
}

/* The pinned column has to stay narrow on a phone. */
@media (max-width: 720px) {
  section .badge.firm { display: block; width: fit-content; margin: 0.2rem 0 0 }
}
