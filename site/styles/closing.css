.desk.closing { grid-template: auto / 280px minmax(0, 1fr) 430px; align-items: start }
.topics.alone { grid-column: 2 / -1 }

.rosettes { display: grid; grid-template-columns: repeat(3, 1fr); gap: 8px; padding: 6px 0; list-style: none }
.rosettes li { display: grid; justify-items: center; align-content: start; gap: 4px; margin: 0; color: var(--faded-ink); font-size: 0.82rem; line-height: 1.2; text-align: center }
.rosettes li.won { color: var(--ink); font-weight: 700 }
.rosettes .ribbon { width: 54px; animation: pop 0.6s ease-out }
.ribbon:not(.won) { opacity: 0.2; filter: grayscale(1) }

.report footer { display: flex; flex-wrap: wrap; gap: 6px; margin-top: 4px }
.report footer button { flex: auto }

/* At this size the longest debt fits the column. In a wider font, what runs over is indented. */
.unpaid { padding: 0; list-style: none; font-size: 0.8rem }
.unpaid li { margin: 0; padding-left: 1em; text-indent: -1em }

.week-table { font-size: 0.86rem; white-space: nowrap }
.week-table :is(th, td) { height: auto; padding: 3px 6px }
.week-table tbody tr:last-child td { border-top: 1.5px solid var(--ink); font-weight: 700 }

.stock { margin-bottom: 8px }

@media (max-width: 1120px) {
  .desk.closing { grid-template: auto / minmax(0, 1fr) }
  .topics.alone { grid-column: auto }
}
