.chart { --votes: #b3a382; margin: 0 }

figcaption { display: flex; flex-wrap: wrap; gap: 0.1rem 0.55rem; margin-bottom: 0.4rem; color: var(--faded-ink); font-size: 0.72rem }
.key::before { content: ""; display: inline-block; width: 0.6rem; height: 0.6rem; margin-right: 0.25rem }
.of-votes::before { background: var(--votes) }
.of-leverage::before { background: var(--leverage) }
.of-paper::before { border: 1.5px solid var(--ink); border-radius: 50% }
.of-poached { display: flex; gap: 0.2rem; align-items: center }

svg { display: block; width: 100%; max-width: 30rem; font-size: 13px }
.axis line { stroke: var(--border) }
.axis text { fill: var(--faded-ink); font-size: 11px; text-anchor: middle }
.band { fill: transparent }
.entry:hover .band, .entry:focus-visible .band { fill: #0000000c }
.entry:focus:not(:focus-visible) { outline: none }
.loyalty { fill: var(--ribbon, none); stroke: var(--ribbon-shade, var(--votes)); stroke-width: 1.5 }
.poached path { fill: none }
.name { fill: var(--ink) }
.leverage { fill: var(--leverage) }
.on-paper { fill: var(--paper); stroke: var(--ink); stroke-width: 1.5 }
rect.votes { fill: var(--votes); animation: grow 0.5s }
rect.leverage { animation: grow 0.8s 0.4s backwards; transition: width 0.4s }
text.votes { fill: var(--faded-ink); text-anchor: end }
text.leverage { font-weight: 700; text-anchor: end }

@keyframes grow {
  from { scale: 0 1 }
}
