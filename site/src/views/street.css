.street { overflow: hidden; background: var(--sky); border: 1px solid var(--rule); border-radius: var(--radius); transition: background 1s }

/* The seasons run from winter to autumn. */
.season-0 { --sky: light-dark(#dde5ee, #1a2030); --hills: light-dark(#fbfcfe, #394257) }
.season-1 { --sky: light-dark(#dfeeea, #182528); --hills: light-dark(#b9d6a8, #243a2c) }
.season-2 { --sky: light-dark(#d5eaf5, #192437); --hills: light-dark(#c9d68c, #2d3a26) }
.season-3 { --sky: light-dark(#f4e5cf, #271f28); --hills: light-dark(#e0b684, #42301f) }

header { display: flex; flex-wrap: wrap; align-items: baseline; justify-content: space-between; gap: 0 1rem; padding: 0.6rem 1rem 0.2rem }
h2 { font-size: 1.4rem; outline: none; scroll-margin-top: 14rem }
h2 small { margin-left: 0.6rem; font: 400 0.8rem var(--font-sans); white-space: nowrap; display: inline-block }
p { margin: 0; font: italic 1.05rem var(--font-heading) }

.terrace {
  display: grid;
  grid-template-columns: repeat(12, minmax(0, 1fr));
  padding-top: 0.2rem;
  background:
    radial-gradient(45% 80% at 25% 100%, var(--hills) 99%, transparent),
    radial-gradient(50% 90% at 85% 100%, var(--hills) 99%, transparent);
}

.yard { grid-column: span 2 }
.yard, .premises { display: block; border-radius: 0; background: linear-gradient(transparent 91.8%, light-dark(#d8d0c2, #57524b) 0) }

.premises { padding: 0 }
.premises :global(svg) { transform-origin: bottom; transition: scale 0.15s }
.premises:hover :global(svg) { scale: 1.07 }

.hint { position: absolute; right: 0.7rem; font-size: 0.78rem; line-height: 1.5rem }
.hint i { display: inline-block; width: 0.9rem; height: 0.6rem; margin: 0 0.3rem 0 0.8rem }
.short { background: #f7bc5c }
.sent { background: #fff }
.back { background: #bf2f38 }

.road { position: relative; height: 1.5rem; background: light-dark(#b8b1a7, #35322f) }
.outward, .homeward { position: absolute; bottom: 0; width: 7.2rem; pointer-events: none }
.outward { left: 30%; animation: drive-out 1.2s ease-out }
.homeward { left: 2%; animation: drive-home 1.4s ease-out }

@keyframes drive-out {
  from { left: -8rem }
}

@keyframes drive-home {
  from { left: 100% }
}

@media (max-width: 720px) {
  .terrace { grid-template-columns: repeat(6, minmax(0, 1fr)) }
}
