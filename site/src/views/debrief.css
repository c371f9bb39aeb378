.finding { min-height: 3.9em; margin: 0 0 0.5rem; font: 1.15rem / 1.3 var(--font-heading) }
.replay { display: flex; gap: 0.8rem; align-items: center; margin-top: 0.5rem; color: var(--faded-ink) }
.replay input { flex: 1; accent-color: var(--leverage) }
