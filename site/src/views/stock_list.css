section { grid-column: 1 / -1; min-width: 0; padding: 0.8rem 1rem 0 }
.link { white-space: nowrap }
.badge { margin-left: 0.5rem }

@media (min-width: 1280px) {
  section { grid-column: 1 }
  section :global(th), section :global(th button) { white-space: normal }
}
