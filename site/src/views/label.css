.label {
  position: absolute;
  top: -3%;
  left: 50%;
  display: flex;
  gap: 0.3em;
  align-items: center;
  padding: 0.2em 0.7em;
  border-radius: 2em;
  background: var(--paper);
  box-shadow: 0 2px 8px #0009;
  color: var(--ink);
  font-size: max(11px, 1.9cqw);
  font-weight: 700;
  white-space: nowrap;
  translate: -50%;
}

.ribbon-colored { background: var(--ribbon) }
.hinted { background: var(--leverage) }
.barred { background: var(--night); color: var(--haze) }

/* An offer is narrower than its peg's button, or a press on its end would go to the next coat. */
.offer { max-width: calc(100% - 2px); justify-content: center }
