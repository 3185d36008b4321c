/* A book that has no chart yet takes as much room, so that the whole list stays put. */
section { min-height: 20.05rem }

.strip { display: flex; height: 0.7rem; margin-top: 2rem; border: 1px solid var(--rule) }
.strip i { transition: flex-grow 0.5s }

.places { display: flex; flex-wrap: wrap; gap: 0 1rem; margin: 0.4rem 0 0; padding: 0; list-style: none; font-size: 0.78rem }
.places li { margin: 0 }
.places i { display: inline-block; width: 0.65rem; height: 0.65rem; margin-right: 0.3rem }

.place-0 { background: #b98a55 }
.place-1 { background: var(--sent) }
.place-2 { background: repeating-linear-gradient(135deg, var(--readers) 0 1px, transparent 0 4px) }
.place-3 { background: var(--readers) }
.place-4 { background: var(--for-good) }
.place-5 { background: #8b8680 }

#asking-back { margin: 0.4rem 0 0; font-size: 0.85rem }
