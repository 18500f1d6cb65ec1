@import "stet/look";

@palette { color: #0b6b8f; gray: cool }

:root { --radius: 8px }

.shell > header {
  --sidebar: #0b2233;
  --accent: #1b4057;
  --secondary: #15354a;
  background: #0b2233;
}

.brand svg { background: #e2691f; color: white }

main.flow { max-width: 84rem }
main.flow section { padding-top: 0; border-top: 0 }
main.flow > section { margin-top: 2rem }

.tools { display: grid; gap: 0.5rem }

.row-link small { color: var(--muted-foreground); font-weight: normal }

.cards {
  display: grid;
  grid-template-columns: repeat(auto-fill, minmax(min(100%, 19rem), 1fr));
  gap: 1rem;
}

article.card { display: flex; flex-direction: column; gap: 0.7rem }
article.card > *, .card > header * { margin: 0 }
article.card > footer { justify-content: start; margin-top: auto }
.cards:has(.fit) { align-items: start }
a.load { display: flex; flex-direction: column; gap: 0.7rem; text-decoration: none }

.card > header { display: flex; align-items: start; justify-content: space-between; gap: 0.5rem }
.card > header :is(h2, h3) { font-size: 1rem }
.card > header a { color: inherit; text-decoration: none }
.card > header a:hover { text-decoration: underline }

/* Each kind of cargo has one hue, wherever it's drawn. */
[class*="cargo-"] {
  --cargo-edge: oklch(0.68 0.15 var(--hue));
  --cargo-tint: color-mix(in oklab, var(--cargo-edge) 32%, var(--card));
  --cargo-ink: color-mix(in oklab, var(--cargo-edge) 30%, var(--foreground));
}

.cargo-general { --hue: 235 }
.cargo-food { --hue: 145 }
.cargo-odorous { --hue: 65 }
.cargo-batteries { --hue: 290 }
.cargo-flammable { --hue: 25 }
.cargo-oxidizer { --hue: 105 }
.cargo-toxic { --hue: 340 }

.badge[class*="cargo-"] { background: var(--cargo-tint); color: var(--cargo-ink) }

input.search { max-width: 20rem }

.facts { display: flex; flex-wrap: wrap; gap: 0.75rem 3rem }
.facts dt { color: var(--muted-foreground); font-size: 0.85rem; font-weight: normal }
.facts dd { margin: 0; font-size: 1.05rem; font-weight: 600 }

.remark { display: flex; align-items: start; gap: 0.4rem; max-width: none }
.remark svg { flex: none; width: 1em; height: 1lh }

.actions { display: flex; justify-content: end; gap: 0.25rem }

.card.unsuitable { border-style: dashed; background: none; box-shadow: none }

:is(.proposals, .departures, .route) > li { flex-wrap: wrap }
:is(.proposals, .departures, .route) > li > div { flex: 1 1 16rem }

.stacked { display: inline-grid; justify-items: start; gap: 0.2rem }

/* An older register may have hundreds, which would push the work below them out of sight. */
.departures { max-height: 24rem; overflow-y: auto }

.letter { white-space: pre-line }
.notice textarea { width: 100%; max-width: none; max-height: none; line-height: 1.5 }

nav a { position: relative }

nav .count {
  position: absolute;
  inset: 0.375rem 0.375rem auto auto;
  min-width: 1.25rem;
  padding-inline: 0.3rem;
  border-radius: 1rem;
  background: #c2410c;
  color: white;
  font-size: 0.75rem;
  line-height: 1.25rem;
  text-align: center;
}

/* A dialog may be opened from a table's cell, whose text styles it would inherit. */
dialog { text-align: start; white-space: normal }
dialog:has(.pair) { width: min(34rem, 100%) }
dialog:has(.record) { width: min(60rem, 100%) }
dialog form.record { max-width: none }
.marks { display: grid; grid-template-columns: repeat(auto-fill, minmax(min(100%, 15rem), 1fr)); align-items: start; gap: 0.75rem 1.5rem }
.marks > * { margin: 0 }

.pair { display: grid; grid-template-columns: repeat(2, minmax(0, 1fr)); align-items: start; gap: 0 1rem }
.pair :is(input, select) { width: 100% }

.moment { display: flex; gap: 0.5rem }

/* A field's message comes after its label, and would otherwise take the next field's place. */
.pair > label { grid-row: 1 }
.pair > label ~ label ~ .field-error { grid-column: 2 }

.setup { --column-width: 22rem; --gap: 3rem }
.setup > section { --gap: 0.75rem }
.rule { display: grid; grid-template-columns: 6.5rem minmax(0, 1fr); align-items: center }
.rule > .badge { justify-self: start }
