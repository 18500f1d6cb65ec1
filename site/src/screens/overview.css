.tiles { display: grid; grid-template-columns: repeat(auto-fit, minmax(9.5rem, 1fr)); gap: 0.75rem }

.tile { display: grid; grid-template-rows: 1fr; gap: 0.1rem; padding: 0.75rem 1rem; color: var(--muted-foreground); text-decoration: none }
.tile:hover { background: var(--selected) }
.tile > * { margin: 0 }
.tile strong { color: var(--foreground); font-size: 1.6rem; line-height: 1.2 }
.tile small { overflow: hidden; text-overflow: ellipsis; white-space: nowrap }

.tile.urgent { background: var(--destructive-soft) }
.tile.urgent :is(span, strong) { color: var(--destructive) }
