svg { display: block; width: 100% }

.rail { fill: #5d3c26; stroke: #80573a; filter: drop-shadow(0 4px 2px #0006) }

/* A coat hangs a little above the middle of its cell, to leave room for its name. */
.whispers, .territory { translate: 0 -16px; stroke-linecap: round }
.whispers { stroke: #d5e4ea; stroke-width: 5; stroke-dasharray: 0 11 }
.territory { fill: var(--ribbon); opacity: 0.42 }
.territory line { stroke: var(--ribbon); stroke-width: 64 }
.territory > * { animation: spread 0.6s ease-in }

@keyframes spread {
  from { opacity: 0 }
}
