svg {
  display: block;
  width: 100%;
  overflow: visible;
  stroke-linecap: round;
  stroke-linejoin: round;
  filter: drop-shadow(0 4px 3px #0007);
}

.hook { fill: none; stroke: #d8cfb8; stroke-width: 2.5 }
.hanger { fill: none; stroke: #a9784a; stroke-width: 6 }
.cloth, .sleeve, .facing { stroke: #0005; stroke-width: 1 }
.cloth { fill: currentColor }
.sleeve { fill: color-mix(in srgb, currentColor 80%, black) }
.facing { fill: color-mix(in srgb, currentColor 82%, white) }
.lining { fill: color-mix(in srgb, currentColor 35%, black) }
.shadow { fill: #00000018 }
.seam { fill: none; stroke: #0004; stroke-width: 1.8 }
.braid { fill: none; stroke: #eee5d0; stroke-width: 3 }
.buttons { stroke: #eee5d0; stroke-width: 6 }
.fur { fill: none; stroke: #e9e1d2; stroke-width: 14; stroke-dasharray: 0 8 }

.sash { fill: var(--ribbon); stroke: var(--ribbon-shade); stroke-width: 1.2 }
.pleats { fill: none; stroke: var(--ribbon); stroke-width: 8; stroke-dasharray: 0 1 }
.pin { fill: var(--ribbon-shade) }

/* The sashes cross opposite shoulders, so that color isn't the only difference. */
.ribbon.side-rose { scale: -1 1 }

.rosette {
  transform-origin: -19px 27px;
  animation: pin-on 0.45s cubic-bezier(0.3, 1.5, 0.5, 1);
}

@keyframes pin-on {
  from { scale: 2.6; rotate: -40deg; opacity: 0 }
}
