.desk { display: flex; flex-direction: column; justify-content: space-between; gap: 0.8rem }
p { margin: 0.3rem 0 0; font-size: 0.78rem; line-height: 1.35; color: var(--muted-foreground) }

.title { margin: 0; font-size: 1.2rem }

/* Beside the street, the desk doesn't need to repeat the book's title. */
@media (min-width: 1001px) {
  .title { display: none }
}

.run {
  display: grid;
  grid-template-columns: 1.75fr 0.85fr 1.1fr 1.15fr;
  gap: 0.2rem;
  width: 100%;
  margin-top: 0.3rem;
  padding-inline: 0.6rem;
  font-size: 0.82rem;
  font-weight: 400;
  text-align: right;
}

.run > :first-child { text-align: left }
.headings { margin: 0; padding-left: 0; font-size: 0.72rem; color: var(--muted-foreground) }

.options { display: grid; grid-template-columns: repeat(3, 1fr); gap: 0.3rem; margin-top: 0.3rem }
.options.pair { grid-template-columns: 1fr 1fr }
.options :global(button) { flex-direction: column; gap: 0; height: auto; padding: 0.35rem 0.1rem; font-size: 0.82rem }
.options small { font-size: 0.72rem; font-weight: 400 }

.desk :global([aria-pressed="true"]) {
  opacity: 1;
  color: var(--foreground);
  background: var(--selected);
  box-shadow: inset 0 0 0 1.5px var(--primary-text);
}

.beside { display: flex; align-items: center; gap: 0.3rem }
.beside h3 { margin-right: auto }

/* A rule sets off the ways to clear stock from the everyday choices. */
.ruled { padding-top: 0.8rem; border-top: 1px dotted var(--rule) }

/* These change their words, and keep their room so that the buttons below stay put. */
#firm-sale { min-height: 3lh }
#dealer { min-height: 2lh }
