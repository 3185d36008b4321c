.year { --chart-height: 13rem }

.story { display: grid; grid-template-columns: 3.2rem 1fr auto; gap: 0.5rem 1rem; align-items: center }
h3 { margin: 0; font-size: 1.35rem }
#story { margin: 0; font: 1.05rem/1.3 var(--font-heading) }
#story b { color: var(--readers) }

.stamp {
  margin-right: 0.5rem;
  padding: 0.2rem 0.7rem;
  font: 700 1.15rem var(--font-heading);
  letter-spacing: 0.06em;
  text-transform: uppercase;
  color: var(--sent);
  border: 4px double;
  rotate: -5deg;
  animation: stamp 0.25s 2.6s ease-in backwards;
}

.hit, .steady { color: var(--readers) }
.echo { color: var(--returned) }

@keyframes stamp {
  from { opacity: 0; scale: 1.25 }
}

.link { white-space: nowrap }
.link[aria-current="true"] { font-weight: 700; color: var(--foreground); text-decoration: none }

.accounts { display: grid; grid-template-columns: repeat(6, 1fr); gap: 0.5rem 0.2rem; margin: 0; padding: 0.6rem 0.8rem; background: var(--background) }
dt { font-size: 0.7rem; color: var(--muted-foreground) }
dd { margin: 0; font-family: var(--font-heading); font-variant-numeric: lining-nums tabular-nums; white-space: nowrap }
.accounts > :is(:first-child, :last-child) dd { font-weight: 700 }

@media (max-width: 720px) {
  .story { grid-template-columns: 3.2rem 1fr }
  .stamp { grid-column: 2; justify-self: start }

  /* A phone has the accounts in one column, with the pence in line. */
  .accounts { grid-template-columns: 1fr; gap: 0.2rem }
  .accounts > div { display: flex; align-items: baseline; justify-content: space-between; gap: 1rem }
  .accounts > :last-child { padding-top: 0.3rem; border-top: 1px solid }
  dt { font-size: 0.85rem }
}
