.confetti { position: absolute; inset: 0; overflow: hidden; border-radius: inherit; pointer-events: none }

span { position: absolute; top: -4cqw; width: 0.9cqw; height: 2.6cqw; background: var(--ribbon); animation: fall ease-in }
span:nth-child(3n) { background: var(--paper) }

@keyframes fall {
  to { translate: 4cqw 82cqw; rotate: 1 1 0.6 900deg }
}
