h2 { outline: none }
h3 { margin: 0.6rem 0 0.1rem; font: 700 1.15rem var(--font-heading) }
p { margin: 0; color: var(--ink) }
p + p, p + .picture, .picture + p { margin-top: 0.5rem }

.steps { display: grid; grid-template-columns: repeat(auto-fit, minmax(min(11rem, 100%), 1fr)); gap: 1rem; margin-block: 0 1rem }
.picture { display: flex; justify-content: center; padding: 0.5rem; border-radius: 8px; background: var(--wall) }
.picture span { min-width: 0; width: 5.6rem; margin-inline: -0.9rem }
