/* The height is fixed, so that the desk's buttons stay put from one month to the next. */
.post { display: flex; flex-direction: column; height: 16rem; padding-bottom: 0.3rem }

ul { margin: 0.1rem 0 0; padding: 0; overflow-y: auto; list-style: none; animation: arrive 0.4s }
li { margin: 0; padding: 0.4rem 0; font: 0.95rem/1.22 var(--font-heading) }
li + li { border-top: 1px dotted var(--rule) }
.urgent { color: var(--returned) }

@keyframes arrive {
  from { opacity: 0 }
}

@media (max-width: 1000px) {
  .post { height: auto; order: -1 }
}
