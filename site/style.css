@import "stet/look";

@palette { color: #b8431f; gray: warm }

:root {
  --font-heading: "Iowan Old Style", "Palatino Linotype", Palatino, Charter, "Liberation Serif", serif;
  --radius: 5px;
  --gutter: max(0.9rem, (100vw - 1400px) / 2 + 0.9rem);
  --background: light-dark(#f8f2e6, #191613);
  --card: light-dark(#fffdf7, #221e1a);
  --secondary: light-dark(#f3ebda, #332d26);
  --popover: var(--card);
  --rule: light-dark(#d9cdb6, #463e34);
  --hatching: repeating-linear-gradient(135deg, #8c806c26 0 2px, transparent 0 8px);

  /* Each of these means the same thing wherever it's drawn. */
  --ordered: light-dark(#d98a16, #eba93f);
  --sent: light-dark(#3d5476, #8fa9d1);
  --returned: light-dark(#bf2f38, #f0757b);
  --readers: light-dark(#12806f, #45c4ae);
  --for-good: light-dark(#74479b, #c3a0e2);

  /* These two are measured from other things, so change them if those grow. messages.tests fails
     if a message then covers End, Undo or another message. */

  /* The bar that holds End and Undo in a narrow window, which is .turn in views/masthead.css. It's
     tallest on a touch screen, with 2.75rem of button and 0.6rem of padding above and below. */
  --turn-bar-height: 4rem;

  /* Stet's notice that a save has failed, which is 4.25rem tall on a phone, and a 0.5rem gap. */
  --room-for-notice: 4.75rem;
}

h1, h2, h3 { font-family: var(--font-heading) }

.panel {
  min-width: 0;
  padding: 0.8rem 1rem;
  background: var(--card);
  border: 1px solid var(--rule);
  border-radius: var(--radius);
}

.badge.firm { color: var(--for-good); background: color-mix(in srgb, var(--for-good) 13%, transparent) }

.eyebrow {
  font: 600 0.72rem/1.4 var(--font-sans);
  letter-spacing: 0.08em;
  text-transform: uppercase;
  color: var(--muted-foreground);
}

/* A refusal goes above the notice that a save has failed, if that's showing. */
#notices { bottom: calc(var(--foot, 0rem) + 1rem) }
.toasts { --toasts-inset: auto 1rem calc(var(--foot, 0rem) + 1rem) auto }
:root:has(#notices > *) .toasts { margin-bottom: var(--room-for-notice) }

/* A refusal has a button only so that the next one can replace it. Its × does the same job. */
.toast > :is(button:not(.toast-dismiss), kbd) { display: none }

/* End and Undo are along the foot of a narrow window, and messages have to keep above them. */
@media (max-width: 1000px) {
  :root { --foot: var(--turn-bar-height) }
}

@media (prefers-reduced-motion: reduce) {
  * { animation-duration: 0s !important; animation-delay: 0s !important; transition: none !important }
}
