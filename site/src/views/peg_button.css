.peg { padding: 0; border-radius: 2cqw; background: none; opacity: 1; cursor: pointer; -webkit-tap-highlight-color: transparent }
.peg:focus-visible { outline-offset: 0 }
.peg[aria-disabled="true"] { cursor: default }
.peg[aria-pressed="true"] { box-shadow: inset 0 0 0 2px var(--paper) }

@media (hover: hover) {
  .peg:hover:not([aria-disabled="true"]) { background: #ffffff10 }
}
