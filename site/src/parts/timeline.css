.timeline { container-type: inline-size; display: block; padding-block: 0.5rem 0.75rem }

.journey { display: grid; grid-template-columns: 11.5rem 1fr; margin: 0 }
.journey + .journey { border-top: 1px solid var(--border) }

.who { display: grid; align-content: center; justify-items: start; padding-block: 0.35rem }
.who :global(a) { color: inherit; text-decoration: none }
.who :global(a:hover) { text-decoration: underline }
.who :global(.badge) { margin-top: 0.2rem }

.axis, .track { position: relative; grid-column: -2 }
.axis { height: 1.6rem; color: var(--muted-foreground); font-size: 0.78rem }
.axis span { position: absolute; top: 0.2rem; translate: -50%; white-space: nowrap }

.track { --lane: 0.85rem; min-height: 3.2rem }
.track.two-lanes { min-height: 5rem }
.track > * { position: absolute; top: var(--lane); height: 1.5rem }
.track > :is(.broken, .replaced, .missed) { --lane: 2.7rem }
.track > :is(.week, .now) { top: 0; height: 100%; pointer-events: none }
.track > .wait { height: 0.8rem; border-bottom: 2px dotted var(--input) }

.week { border-left: 1px solid var(--border); opacity: 0.6 }
.now { border-left: 2px solid #e2691f }

/* A leg is drawn as a ship seen from above, with its bow at the arrival. */
.leg {
  display: flex;
  align-items: center;
  overflow: hidden;
  border-radius: 3px 1.3rem 1.3rem 3px / 3px 50% 50% 3px;
  font-size: 0.75rem;
  text-decoration: none;
}

.leg span { overflow: hidden; margin-inline: 0.4rem; text-overflow: ellipsis; white-space: nowrap }
.leg.carried { background: var(--primary); color: var(--primary-foreground) }
.leg.carried.presumed { border: 1.5px solid var(--primary); background: var(--selected); color: var(--primary-text) }
.leg.carried.aboard { background: var(--foreground); color: var(--background) }
.leg.broken { border: 1px solid; background: var(--destructive-soft); color: var(--destructive) }
.leg:is(.replaced, .missed) { background: var(--accent); color: var(--muted-foreground); text-decoration: line-through }
.leg.proposed { border: 1.5px dashed; background: var(--success-soft); color: var(--success) }
a.leg { container: leg / inline-size }
a.leg:hover { filter: brightness(1.12) }

.cutoff { background: repeating-linear-gradient(135deg, var(--input) 0 1px, transparent 1px 4px); opacity: 0.7 }

.track > .promise { top: 0.3rem; height: 2.1rem; border-left: 1.5px solid; color: var(--success) }
.track > .promise.late { z-index: 1; color: var(--destructive) }
.track > .promise:is(.at_risk, .waiting) { color: var(--warning-mark) }
.promise :global(svg) { display: block; width: 15px; height: 15px; margin: -2px 0 0 -3px; fill: currentColor }

figcaption {
  display: flex;
  flex-wrap: wrap;
  gap: 0.25rem 1.25rem;
  margin: 0;
  padding-top: 0.75rem;
  border-top: 1px solid var(--border);
  color: var(--muted-foreground);
  font-size: 0.78rem;
}

figcaption span { display: flex; align-items: center; gap: 0.4rem }
figcaption i { width: 1.5rem; height: 0.8rem }
figcaption i.now { width: 0 }
figcaption :global(svg) { width: 13px; height: 13px; fill: currentColor }

@container leg (width < 3.2rem) {
  .leg span { display: none }
}

@container (width < 40rem) {
  .journey { grid-template-columns: 1fr }
  .who { display: flex; flex-wrap: wrap; align-items: baseline; column-gap: 0.5rem; padding-bottom: 0 }
  .axis span:nth-child(even) { display: none }
}
