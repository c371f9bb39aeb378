h3 { margin: 0.9rem 0 0.4rem; color: var(--faded-ink); font: 700 0.75rem var(--font-sans); letter-spacing: 0.1em; text-transform: uppercase }
label { margin-top: 1rem }
