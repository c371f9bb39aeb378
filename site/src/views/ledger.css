p { margin: 0 0 0.3rem; color: var(--faded-ink); font-size: 0.85rem; line-height: 1.4 }
b { color: var(--leverage) }

.ledger { --row-background: var(--paper); border: 0; background: none; box-shadow: none }
.ledger :global(td), .ledger :global(th) { height: auto; padding-block: 0.3rem; background: none }

.loyalty {
  display: inline-block;
  width: 0.75rem;
  height: 0.75rem;
  margin-right: 0.5rem;
  border: 1.5px solid var(--ribbon-shade, #b3a78e);
  border-radius: 50%;
  background: var(--ribbon, none);
  vertical-align: -1px;
}

.gauge { display: grid; grid-template-columns: minmax(4.5rem, 1fr) 5ch; align-items: center }
.gauge span { height: 8px; border-radius: 4px; background: var(--leverage); transition: width 0.5s }
