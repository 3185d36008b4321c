.shelf {
  display: flex;
  align-items: end;
  gap: 0.5rem;
  border-bottom: 7px solid light-dark(#a9794a, #5c4229);
  border-radius: 0 0 3px 3px;
}

.books { flex: 1; align-items: end; gap: 0.4rem; min-width: 0; padding: 0.4rem 0.5rem 0; overflow-x: auto; border: 0; box-shadow: none }

.books :global([role="tab"]) {
  position: relative;
  flex: 0 1 3.7rem;
  min-width: 3.1rem;
  height: auto;
  margin: 0;
  padding: 0;
  border: 0;
  border-radius: 2px;
}

.books :global([aria-selected="true"]) { flex: 0 0 4.3rem; box-shadow: 0 0 0 2px var(--background), 0 0 0 4px var(--foreground) }

.goal { flex: 2.5; align-self: center; margin: 0; font: italic 1.15rem var(--font-heading); color: var(--muted-foreground) }

.flag { position: absolute; inset: auto 0 0; font-size: 0.66rem; font-weight: 700; line-height: 1.5; color: #2a231b; background: #f7bc5c }

.tray { flex: none; width: 7rem; margin: 0 0.6rem 0.5rem; font-size: 0.8rem; line-height: 1.25; text-align: center; white-space: normal }
p.tray { color: var(--muted-foreground) }

button.tray {
  flex-direction: column;
  height: 5.2rem;
  color: var(--primary-text);
  background: var(--card);
  border: 1px solid var(--rule);
  border-radius: 2px;
  box-shadow: 3px 3px 0 -1px var(--card), 3px 3px 0 var(--rule), 6px 6px 0 -1px var(--card), 6px 6px 0 var(--rule);
}

button.tray:hover { background: var(--selected) }
