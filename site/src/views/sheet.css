.paper { width: 44rem; max-width: calc(100vw - 1rem); max-height: calc(100dvh - 2rem) }
.paper.broad { width: 62rem }

.heading { display: flex; align-items: center; justify-content: space-between; gap: 1rem; padding-bottom: 0.4rem; border-bottom: 3px double var(--rule) }
h2 { margin: 0; font-size: 1.7rem; outline: none }
