.topics { display: grid; grid-template-columns: repeat(auto-fit, minmax(16rem, 1fr)); gap: 1.2rem 2rem }
h3 { margin: 0; font-size: 1.2rem; color: var(--primary-text) }
p { margin: 0.2rem 0 0 }
.keys { max-width: 22rem }
.stamps { grid-column: 1 / -1 }
.meaning { display: block; margin-top: 0.2rem }
