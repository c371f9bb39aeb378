.mark { display: grid; place-items: center; width: 1.45em; height: 1.45em; border: 1.5px solid var(--paper); color: #fff }
.mark :global(svg) { width: 1em; height: 1em; stroke-width: 2.6 }
.open { border-radius: 50%; background: #c2321f }
.poached { border-radius: 22%; background: var(--night) }

.mark-key { display: flex; gap: 1.2rem; justify-content: center; margin: -0.2rem 0; color: var(--haze); font-size: 0.8rem }
.mark-key > span { display: flex; gap: 0.35rem; align-items: center }
