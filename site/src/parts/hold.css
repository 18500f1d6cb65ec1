.hold {
  --steel: color-mix(in oklab, #47728c 75%, var(--foreground));
  display: flex;
  width: 100%;
  min-height: 5rem;
  aspect-ratio: 7;
  padding: 0.5rem 2px 0;
  border: solid var(--steel);
  border-width: 3px 9px 5px 4px;
  border-right-style: double;
  border-radius: 3px;
  background: repeating-linear-gradient(90deg, var(--accent) 0 4px, var(--muted) 4px 11px);
}

/* A list of containers may have thousands of blocks, so only those in view are laid out. */
.hold.crowded { content-visibility: auto }

.block {
  border-radius: 3px 3px 0 0;
  background: var(--cargo-tint);
  box-shadow: inset 0 0 0 1px var(--cargo-edge);
  color: var(--cargo-ink);
  font-size: 0.72rem;
  line-height: 1.15;
  text-align: center;
}

.block.named { container-type: inline-size; display: grid; place-items: center; overflow: hidden }
.block span { padding: 4px }

.block.incoming {
  outline: 2px dashed var(--cargo-ink);
  outline-offset: -3px;
  background: var(--card);
  box-shadow: none;
}

@container (width < 3.3rem) {
  .block span { font-size: 0.65rem; writing-mode: vertical-rl }
}

@container (width < 2rem) {
  .block span { display: none }
}

.gauges { display: grid; grid-template-columns: 1fr 1fr; gap: 1rem }
.gauge { display: grid; gap: 0.25rem }
.gauge progress { width: 100% }
.gauge small { color: var(--muted-foreground); font-variant-numeric: tabular-nums }
