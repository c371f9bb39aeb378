@import "stet/look";

@palette { color: #d9a21b; gray: warm }

:root {
  --font-heading: "Iowan Old Style", "Palatino Linotype", Palatino, Georgia, "Liberation Serif", serif;
  --night: #101c24;
  --wall: #1b3340;
  --paper: #f7efdd;
  --ink: #2b2620;
  --haze: #a9bcc4;
  --leverage: #6fd6c8;
}

html { background: var(--night) }

body {
  min-height: 100dvh;
  background: radial-gradient(80rem 40rem at 35% 0, #1a2f3b, transparent) no-repeat, var(--night);
  color: var(--paper);
}

.paper {
  --leverage: #14756b;
  --faded-ink: #665c4b;
  --border: #e0d4b8;
  background: var(--paper);
  color: var(--ink);
}

/* Whatever belongs to a side takes its colors from these. */
.side-gold { --ribbon: #ffcb47; --ribbon-shade: #94650a }
.side-rose { --ribbon: #f56ba1; --ribbon-shade: #a31d55 }

@media (prefers-reduced-motion: reduce) {
  *, ::before, ::after { animation: none !important; transition: none !important }
}
