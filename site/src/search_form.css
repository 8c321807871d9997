.search { display: grid; gap: 0.9rem }
.search select { width: 100%; min-width: 0 }

.field, .period { display: grid; gap: 0.4rem }
.field > span, .period-field > span { font-weight: 500 }
.segmented { display: flex; width: 100% }
.segmented button { flex: 1 }

.period-field { display: flex; gap: 0.5rem; align-items: center }
.period-field > span { flex: 0 0 2.75rem }

.pair { display: grid; grid-template-columns: 2fr 3fr; gap: 0.5rem }
