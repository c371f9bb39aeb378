.choice {
  display: flex;
  gap: 0.7rem;
  align-items: center;
  justify-content: start;
  padding: 0.5rem 0.6rem;
  border: 2px solid var(--border);
  border-radius: 10px;
  text-align: left;
  white-space: normal;
}

.choice:hover { background: #fffaf0 }
.choice[aria-pressed="true"] { border-color: var(--ink); background: #fffaf0 }
strong { font: 700 1.05rem / 1.2 var(--font-heading) }
small { display: block; color: var(--faded-ink); font-size: 0.8rem; line-height: 1.3 }
.honor { display: flex; gap: 0.2rem; align-items: center; color: var(--leverage); font-weight: 700 }

.thumbnail { flex: none; width: 4rem; height: 4rem; padding: 0.3rem; border-radius: 8px; background: var(--wall) }
.thumbnail circle { fill: var(--ribbon, var(--haze)) }
