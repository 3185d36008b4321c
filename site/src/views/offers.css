.offers { display: grid; grid-template-columns: repeat(auto-fit, minmax(15rem, 1fr)); gap: 1rem }

article { display: flex; flex-direction: column; gap: 0.8rem; padding: 1rem; font-size: 0.85rem; background: var(--background); border-radius: var(--radius) }
article p { margin: 0 }
h3 { margin: 0; font-size: 1.25rem; line-height: 1.15 }

.jacket { display: grid; grid-template-columns: 6.2rem 1fr; gap: 0.8rem; align-items: start }
article .pitch { margin-top: 0.4rem; font: italic 0.95rem/1.25 var(--font-heading) }
article .verdict { margin-top: auto }
.verdict b { color: var(--primary-text) }
q { display: block; font: italic 1rem/1.3 var(--font-heading) }
