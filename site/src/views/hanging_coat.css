.coat {
  --name-size: max(11px, 2.15cqw);
  --figure-size: max(11px, 1.9cqw);
  display: flex;
  flex-direction: column;
  align-items: center;
  pointer-events: none;
  transition: 0.5s cubic-bezier(0.4, 0, 0.2, 1);
  transition-property: left, top, translate;
}

/* A figure isn't dimmed, since it would be too faint to read. */
.swing, .name, .gauge { transition: scale 0.15s, translate 0.15s, filter 0.5s }
.outvoted :is(.swing, .name, .gauge) { filter: brightness(0.55) saturate(0.7) }
.dragged { z-index: 1; transition: none }

/* Words don't shrink on a phone, so the picture takes the height that they leave above the next rail's offers. */
.swing {
  position: relative;
  width: min(100%, (22.5cqw - 1.15 * var(--name-size) - var(--figure-size)) * 160 / 150);
  transform-origin: 50% 3%;
}

.just-moved .swing { animation: settle 1.6s ease-in-out }
.held .swing { animation: sway 1.1s ease-in-out infinite alternate }

/* A coat is lifted as it grows, so that its hem stays above its name. */
.held .swing, .dragged .swing { scale: 1.07; translate: 0 -9.5% }

@keyframes settle {
  20% { rotate: 6deg }
  45% { rotate: -4deg }
  70% { rotate: 2deg }
}

@keyframes sway {
  from { rotate: -2deg }
  to { rotate: 2deg }
}

.ticket {
  position: absolute;
  top: min(58%, 100% - 1.8em);
  left: 62%;
  min-width: 1.6em;
  padding: 0.5em 0.2em 0.15em;
  background: radial-gradient(circle at 50% 0.27em, var(--ink) 0.08em, var(--paper) 0.11em);
  clip-path: polygon(28% 0, 72% 0, 100% 22%, 100% 100%, 0 100%, 0 22%);
  color: var(--ink);
  font: 700 max(13px, 2.9cqw) / 1 var(--font-sans);
  text-align: center;
  rotate: -6deg;
}

.badged { position: absolute; top: min(62%, 100% - 1.55em); right: 52%; font-size: max(13px, 2.7cqw) }

.name {
  position: relative;
  padding-inline: 0.5em;
  border-radius: 1em;
  background: var(--wall);
  font: 600 var(--name-size) / 1.15 var(--font-heading);
  letter-spacing: 0.03em;
  text-shadow: 0 1px 3px #000;
}

.just-moved .name { background: var(--paper); color: var(--ink); text-shadow: none }

/* The figure sits between the two dotted lines that run down from its coat. */
.leverage { display: flex; gap: 0.3cqw; align-items: center; align-self: start; margin-left: 30.5% }

.figure {
  min-width: 2.15em;
  border-radius: 1em;
  background: var(--wall);
  color: var(--leverage);
  font: 700 var(--figure-size) / 1 var(--font-sans);
  text-align: center;
}

.gauge { width: 5cqw; height: max(3px, 0.65cqw); border-radius: 1em; background: var(--night) }
.gauge span { display: block; height: 100%; border-radius: inherit; background: var(--leverage); transition: width 0.5s }
