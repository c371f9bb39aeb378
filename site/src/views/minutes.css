p { margin: 1rem 0; color: var(--faded-ink); font-style: italic; text-align: center }

.minutes { display: grid; gap: 0.3rem; max-height: 28rem; margin: 0; padding: 0; overflow-y: auto; list-style: decimal inside }
li { margin: 0; padding: 0.1rem 0.6rem; border-left: 4px solid var(--ribbon) }
li::marker { color: var(--faded-ink) }
