/* This is the wide layout. small_screens.css has each step down from it. */
.page {
  /* The board is as big as it can be while its tally and buttons still fit in the window. */
  --board-width: clamp(34rem, (100dvh - 16.3rem - var(--key-height, 0rem)) * 4 / 3, 60rem);
  --dossier-width: 26rem;
  max-width: calc(var(--board-width) + var(--dossier-width) + 4rem);
  margin-inline: auto;
  padding: 1rem 1.25rem;
  background: none;
  color: var(--paper);
}

.with-favor { --key-height: 1.5rem }

header { display: flex; flex-wrap: wrap; gap: 0.6rem 1rem; align-items: center; justify-content: space-between }
h1 { font: 600 clamp(1.6rem, 4vw, 2.1rem) / 1.1 var(--font-heading); letter-spacing: 0 }
h1 i { color: #e4c27a; font-weight: 400 }
hgroup p { margin: 0; color: var(--haze) }

nav { display: flex; flex-wrap: wrap; gap: 0.4rem }
nav button { border-color: #ffffff30; background: #ffffff0d }
nav button:hover { background: #ffffff24 }

main {
  display: grid;
  grid-template-columns: minmax(0, 1fr) var(--dossier-width);
  gap: 1.5rem;
  align-items: start;
  margin-top: 0.9rem;
}

.table, aside { display: grid; grid-template-columns: minmax(0, 1fr); gap: 0.7rem }
aside { container: side / inline-size }
