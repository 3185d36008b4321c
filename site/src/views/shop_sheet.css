.front { display: grid; grid-template-columns: min(6.5rem, 20%) minmax(0, 1fr); gap: 1.2rem; align-items: center }
.front > :global(svg) { margin-top: -1.5rem }
p { margin: 0.5rem 0 }
h3 { font-size: 1.15rem }
