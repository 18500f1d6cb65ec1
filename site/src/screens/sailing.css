.reschedule { display: flex; flex-flow: row wrap; align-items: end; gap: 1rem 1.5rem; max-width: none }
.reschedule > * { margin: 0 }
.reschedule footer { flex: 1 1 100%; flex-wrap: wrap; align-items: center }
.unsaved { flex: 1; text-align: end }

.slip { flex: 1 1 14rem }
.slip span { display: flex; align-items: baseline; justify-content: space-between }
.slip output { color: var(--primary-text); font-size: 1.3rem; font-weight: 700; line-height: 1 }
.slip input { width: 100%; min-height: 2rem }

.own-cutoff { display: flex; flex: 1 1 100%; flex-flow: row wrap; align-items: end; gap: 0.5rem 0.75rem }
.own-cutoff > * { margin: 0 }
.own-cutoff > p { padding-block: 0.4rem }

.departure { display: flex; flex-flow: row wrap; align-items: center; gap: 0.75rem 1.5rem }
.departure > p { flex: 1 1 16rem; max-width: none; margin: 0 }

@media (width < 40rem) {
  .unsaved { flex-basis: 100%; order: 1 }
}
