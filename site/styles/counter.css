.counter { grid-area: counter; border-top-width: 6px; padding-top: 8px; container-type: inline-size }
.counter > header, .counter > footer { display: flex; flex-wrap: wrap; align-items: center; gap: 6px 8px }
.counter > header { justify-content: space-between; min-height: 34px }
.counter > footer { justify-content: end; min-height: 42px }

.suggestions { display: flex; flex-wrap: wrap; gap: 5px }
.suggestions button { border-color: #d9b44a; border-radius: 99px; background: #fdf0c3; color: var(--ink) }
.suggestions button:hover, .suggestions [aria-pressed="true"] { background: var(--gold) }

.payments { display: flex; flex-wrap: wrap; gap: 5px }
.payments button { border: 1px solid var(--faded-ink); border-radius: 3px; background: #fff; color: var(--ink); touch-action: manipulation }
.payments button:hover { background: var(--paper) }

/* double_click.stet gives it its place and its size. */
.press-guard { position: fixed; z-index: 2; translate: -50% -50% }

.sides { flex: 1; display: grid; grid-template: auto auto 1fr / minmax(0, 1fr) auto minmax(0, 1fr); gap: 4px 6px }
.counter .side { display: grid; grid-row: 1 / -1; grid-template: subgrid / minmax(0, 1fr) }
.side h3 { display: flex; flex-wrap: wrap; justify-content: space-between; align-items: baseline; font: 600 0.88rem var(--font-sans) }
.side small { color: var(--faded-ink); font-weight: 400 }
.overdue-tag { padding: 0 8px; border-radius: 9px; background: var(--red); color: #fff; font-size: 0.8rem }
.equals { grid-area: 3 / 2; align-self: center; font-size: 1.7rem; font-weight: 700 }

.piles { --token: clamp(28px, 4.8cqw, 40px); display: flex; justify-content: space-between }
.piles button { display: flex; flex-direction: column; align-items: center; gap: 0; width: auto; padding: 4px 3px 0; border-radius: 6px; font-size: 0.82rem; font-weight: 700; touch-action: manipulation }
.piles button:hover:enabled { background: var(--paper) }
.piles button:disabled { opacity: 0.22; filter: grayscale(1) }

.tray { min-height: 84px; padding: 4px 10px 8px; border-radius: 10px; background: #ecdcbb; box-shadow: inset 0 2px 5px #35261f30 }
.tray p { display: flex; justify-content: space-between; align-items: baseline; color: #5e4c3f; font-size: 0.82rem }
.total { color: var(--ink); font-size: 1.25rem }
.laid-out { --token: 36px; display: flex; flex-wrap: wrap; align-items: center; gap: 4px }
.laid-out > * { width: auto; animation: pop 0.2s ease-out }
.laid-out button { padding: 0 }
.iou { padding: 3px 10px; background: #fff; box-shadow: 0 1px 3px #35261f60; font: italic 700 1.1rem var(--font-heading); rotate: -3deg }

.verdict { flex: 1 1 240px; font-size: 0.9rem; line-height: 1.3 }
.verdict.refused { color: var(--red); font-weight: 600 }

@container (max-width: 560px) {
  .piles { --token: 28px; display: grid; grid-template-columns: repeat(3, minmax(0, 1fr)) }
  .piles button { padding-inline: 0 }
  .laid-out { --token: 30px }
  .tray { min-height: 70px }
  .verdict { order: 1; flex-basis: 100% }
}
