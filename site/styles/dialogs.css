dialog { width: min(620px, 100vw - 24px); max-width: none; background: var(--cream); color: var(--ink) }
dialog h2 { margin-bottom: 10px; font-size: 1.5rem }
dialog footer { display: flex; align-items: center; justify-content: end; gap: 12px }
dialog footer p { flex: 1 }

.calendar ul { padding: 0; list-style: none }
.calendar li { margin: 0; border-bottom: 1px solid var(--rule) }
.calendar li button { display: grid; grid-template-columns: 92px 1fr auto; align-items: center; gap: 10px; width: 100%; padding: 9px 8px; text-align: left }
.calendar li button:hover, .calendar [aria-current="true"] { background: var(--paper) }
.calendar .whole-week { border-top: 2px solid var(--rule) }
.prizes { display: flex; align-items: center; gap: 2px; white-space: nowrap }
.prizes .ribbon { width: 22px }
.whole-week .prizes { gap: 5px }

/* Eight rows only fit a phone if each forecast has the width to itself. */
@media (max-width: 640px) {
  .calendar li button { grid-template-columns: 1fr auto; gap: 0 8px; padding: 6px 8px }
  .calendar li .aside { grid-area: 2 / 1; line-height: 1.3 }
  .calendar .prizes { grid-area: 1 / 2 / 3 }
}

.question { width: min(460px, 100vw - 24px) }
.question p + p { margin-top: 8px }
.question footer { flex-wrap: wrap; margin-top: 16px }

.help h2 { outline: none }
.help > p { margin-top: 8px; font-size: 0.94rem }
.specimens { --token: 42px; display: flex; flex-wrap: wrap; justify-content: center; gap: 8px 18px; padding: 12px 0 4px; list-style: none }
.specimens li { display: grid; justify-items: center; margin: 0; font: italic 1rem var(--font-heading) }
