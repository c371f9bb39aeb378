.tally { container: tally / inline-size; display: grid; grid-template-columns: 1fr auto 1fr; gap: 0.3rem; align-items: end }
p { margin: 0 }

.score { display: grid; align-self: stretch; align-content: space-between; color: var(--ribbon); line-height: 1.15 }
.score p { display: flex; flex-wrap: wrap; gap: 0.1rem 0.6rem; align-items: center; min-height: 1.25rem }
.score.side-rose p { justify-content: end; text-align: right }
.score .count { align-items: baseline; font-size: 0.8rem }
.score b { font: 700 clamp(1.4rem, 5vw, 1.8rem) / 1 var(--font-heading); font-variant-numeric: lining-nums }
.score small { color: var(--haze); font-size: 0.75rem }
.terms { color: var(--haze); font-size: 0.8rem; line-height: 1.3; text-align: center }
.bell { display: flex; gap: 0.3rem; align-items: center }
.quota { color: var(--paper); font-weight: 700 }

.favor {
  display: flex;
  gap: 0.25em;
  align-items: center;
  padding: 0.15em 0.5em;
  border-radius: 1em;
  background: var(--ribbon);
  color: var(--ink);
  font-size: 0.72rem;
  font-weight: 700;
  white-space: nowrap;
}

.bar { position: relative; grid-column: 1 / -1; height: 10px; border-radius: 5px; background: #ffffff17 }
.bar span { position: absolute; height: 100%; border-radius: inherit; transition: width 0.5s }
.bar .side-gold { left: 0 }
.bar .side-rose { right: 0 }
.bar::after { content: ""; position: absolute; inset: -4px calc(50% - 1px); background: var(--paper) }
.joined { background: var(--ribbon) }
.pinned { background: repeating-linear-gradient(120deg, var(--ribbon) 0 2px, transparent 0 6px); opacity: 0.7 }
