p { margin: 0 0 0.3rem; color: var(--faded-ink); font-size: 0.85rem; line-height: 1.4 }
b { color: var(--leverage) }

.ledger { --row-background: var(--paper); border: 0; background: none; box-shadow: none }
.ledger :global(td), .ledger :global(th) { height: auto; padding-block: 0.3rem; background: none }

.loyalty {
  display: inline-block;
  width: 0.75rem;
  height: 0.75rem;
  margin-right: 0.5rem;
  border: 1.5px solid var(--ribbon-shade, #b3a78e);
  border-radius: 50%;
  background: var(--ribbon, none);
  vertical-align: -1px;
}

.gauge { display: grid; grid-template-columns: minmax(4.5rem, 1fr) 5ch; align-items: center }
.gauge span { height: 8px; border-radius: 4px; background: var(--leverage); transition: width 0.5s }

@media (max-height: 47rem) {
  .ledger :global(td) { padding-block: 0.12rem }
}

/* The bars and the spaces give way first, so that no count is cut off. */
@container side (max-width: 22.8rem) {
  .gauge { grid-template-columns: minmax(0, 1fr) 5ch; margin-left: 0.6rem }
  .ledger :global(td), .ledger :global(th) { padding-inline: 0 }
}

/* Only enlarged text makes a screen this few rem wide, so these sizes are still large. */
@container side (max-width: 17.8rem) {
  .ledger :global(td) { font-size: 0.8rem }
  .ledger :global(th), .ledger :global(th button) { font-size: 0.7rem }
  .ledger :global(th:not([aria-sort]) svg) { display: none }
  .loyalty { margin-right: 0.2rem }
}
