/* The height is fixed, so that the desk's buttons stay put from one month to the next. */
.post { position: relative; display: flex; flex-direction: column; height: 16rem; padding-bottom: 0.3rem }

.tray { margin-top: 0.1rem; overflow-y: auto; animation: arrive 0.4s }
ul { margin: 0; padding: 0; list-style: none }
li { margin: 0; padding: 0.4rem 0; font: 0.95rem/1.22 var(--font-heading) }
li + li { border-top: 1px dotted var(--rule) }
.urgent { color: var(--returned) }

/* The letters fade out under the button, and can still be scrolled there. */
.more {
  position: absolute;
  inset: auto 1rem 0;
  padding: 1rem 0 0.35rem;
  text-align: center;
  background: linear-gradient(transparent, var(--card) 65%);
  pointer-events: none;
}

.more button { color: var(--primary-text); pointer-events: auto }

@keyframes arrive {
  from { opacity: 0 }
}

@media (max-width: 1000px) {
  .post { height: auto; order: -1 }
}
