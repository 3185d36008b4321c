.chart { margin: 0 }
.ordered { color: var(--ordered) }
.sent { color: var(--sent) }
.returned { color: var(--returned) }
.readers { color: var(--readers) }

figcaption { display: flex; flex-wrap: wrap; gap: 0 1.1rem; font-size: 0.82rem }
.when { margin-right: auto; font-weight: 600 }
.key.ordered { color: light-dark(#95590a, var(--ordered)) }
.key::before { content: "■ " / "" }
.key.ordered::before { color: var(--ordered) }
.key b { display: inline-block; min-width: 2.6em }

.plot { position: relative; height: var(--chart-height, 10rem); margin: 1.3rem 0 1.4rem 2.9rem }
svg { position: absolute; inset: 0; width: 100%; height: 100%; overflow: visible }
line, polyline { vector-effect: non-scaling-stroke }
line { stroke: var(--rule); stroke-opacity: 0.6 }
line.axis { stroke: var(--foreground) }
polygon { fill: currentColor; opacity: 0.22 }
polyline { fill: none; stroke: currentColor; stroke-width: 2.5; stroke-linejoin: round }
.readers polygon { opacity: 0.5 }
.bar { fill: currentColor }
.cursor { fill: var(--foreground); opacity: 0.07 }

.unveils { animation: unveil 2s 0.8s ease-in-out backwards }

@keyframes unveil {
  from { clip-path: inset(0 100% 0 0) }
  to { clip-path: inset(0) }
}

.firm {
  position: absolute;
  inset-block: 0;
  color: var(--for-good);
  background: color-mix(in srgb, currentColor 13%, transparent);
  border-top: 3px solid;
}

/* It sits below the publicity's stars. */
.firm span { position: absolute; top: 0.75rem; left: 0.2rem; z-index: 1; font-size: 0.72rem; font-weight: 600 }

.fog { position: absolute; inset-block: 0; background: var(--hatching) }

.fog span {
  position: absolute;
  bottom: 100%;
  left: 50%;
  translate: -50%;
  font: italic 0.8rem/1.2 var(--font-heading);
  white-space: nowrap;
}

.level, .tick, .due, .promoted { position: absolute; font-size: 0.72rem; white-space: nowrap }
.level { right: calc(100% + 0.4rem); translate: 0 -50%; color: var(--muted-foreground) }
.tick { top: calc(100% + 0.2rem); translate: -50%; color: var(--muted-foreground) }
.promoted { top: 0; translate: -50%; color: var(--primary-text) }

.due {
  padding-inline: 0.4rem;
  translate: -50% -100%;
  rotate: 180deg;
  writing-mode: vertical-rl;
  color: var(--sent);
  background: var(--card);
  border: 1px dashed;
}

@media (max-width: 720px) {
  figcaption { display: grid; grid-template-columns: 1fr 1fr }
  .when { grid-column: span 2 }
}
