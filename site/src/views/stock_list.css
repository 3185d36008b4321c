section { grid-column: 1 / -1; --background: var(--card) }
.badge { margin-left: 0.5rem }
