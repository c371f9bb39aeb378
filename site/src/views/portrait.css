.rival { display: flex; gap: 0.8rem; align-items: center; min-height: 4.2rem }
p { margin: 0; line-height: 1.25 }
strong { display: block; color: var(--haze); font-size: 0.72rem; letter-spacing: 0.1em; text-transform: uppercase }
q { font: italic 1.08rem / 1.25 var(--font-heading) }

.portrait { flex: none; width: 4rem; height: 4rem; border-radius: 50%; background: var(--ribbon); fill: #2a1420 }
.glint, .pearls { fill: none; stroke: var(--paper); stroke-width: 1.3; stroke-linecap: round }
.pearls { stroke-width: 3; stroke-dasharray: 0 3.8 }
