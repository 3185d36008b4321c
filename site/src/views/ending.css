.jackets { display: grid; grid-template-columns: repeat(auto-fit, 4.8rem); justify-content: center; gap: 0.6rem }

h3 { margin: 1.2rem 0 0; font-size: 1.9rem; font-style: italic; text-align: center; color: var(--primary-text) }

dl { display: grid; grid-template-columns: 1fr auto; gap: 0.25rem 0; margin: 0.8rem 0 1rem; font: 1.05rem var(--font-heading) }
dt, dd { margin: 0; font: inherit; color: var(--foreground) }
dd { padding-left: 1rem; text-align: right; font-variant-numeric: lining-nums tabular-nums; white-space: nowrap }
.total { padding-top: 0.3rem; font-size: 1.3rem; font-weight: 700; border-top: 1px solid }
