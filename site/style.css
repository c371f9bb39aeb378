@import "stet/look";
@import "./small_screens.css";

@palette { color: #d9a21b; gray: warm }

:root {
  --font-heading: "Iowan Old Style", "Palatino Linotype", Palatino, Georgia, "Liberation Serif", serif;
  --night: #101c24;
  --wall: #1b3340;
  --paper: #f7efdd;
  --ink: #2b2620;
  --haze: #a9bcc4;
  --leverage: #6fd6c8;
}

html { background: var(--night) }

body {
  min-height: 100dvh;
  background: radial-gradient(80rem 40rem at 35% 0, #1a2f3b, transparent) no-repeat, var(--night);
  color: var(--paper);
}

.paper {
  --leverage: #14756b;
  --faded-ink: #665c4b;
  --border: #e0d4b8;
  background: var(--paper);
  color: var(--ink);
}

dialog.paper { display: block; width: min(44rem, 100vw - 1rem); max-width: none }
dialog.paper::backdrop { background: #050b0fb8 }
dialog.paper h2 { margin: 0; font: 700 1.6rem / 1.2 var(--font-heading) }
dialog.paper h2 + p { margin: 0.3rem 0 1rem; color: var(--faded-ink) }
dialog.paper footer { display: flex; flex-wrap: wrap; gap: 0.5rem; justify-content: end; margin-top: 1rem; background: none }
.choices { display: grid; grid-template-columns: repeat(auto-fill, minmax(min(17rem, 100%), 1fr)); gap: 0.5rem; margin: 0 }

/* Whatever belongs to a side takes its colors from these. */
.side-gold { --ribbon: #ffcb47; --ribbon-shade: #94650a }
.side-rose { --ribbon: #f56ba1; --ribbon-shade: #a31d55 }

@media (prefers-reduced-motion: reduce) {
  *, ::before, ::after { animation: none !important; transition: none !important }
}
