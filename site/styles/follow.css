/* The bills and the coins lie side by side, so that neither can push the other out of sight. */
.compartments { display: grid; grid-template: auto auto / minmax(118px, 38fr) 62fr; grid-auto-flow: column; align-items: start; gap: 6px 12px; margin-top: 8px }
.compartments h3 { font-size: 1rem; line-height: 1.2 }
.drawer { display: flex; flex-wrap: wrap; gap: 2px }
.drawer button { position: relative; display: flex; width: auto; padding: 3px 4px; border-radius: 6px }
.drawer button:hover { background: var(--rule) }
.drawer button[aria-pressed="true"] { background: var(--red) }
.hops { position: absolute; top: -3px; right: -1px; min-width: 14px; border-radius: 7px; background: var(--ink); color: #fff; font-size: 10px; line-height: 14px; text-align: center }

/* It's small, and lets presses through. Whatever is behind it can be scrolled clear. */
.more-below { position: fixed; inset: auto 0 0; z-index: 6; display: flex; align-items: center; gap: 4px; width: fit-content; height: 22px; margin: 0 auto; padding: 0 10px; border-radius: 10px 10px 0 0; background: var(--ink); color: var(--cream); font-size: 0.82rem; font-weight: 700; pointer-events: none }
:root:has(.drawer) { scroll-padding-bottom: 26px }

/* In one column, it keeps to the ends of the report's lines. */
@media (max-width: 1120px) {
  .more-below { margin-right: 10px }
}

.diary header { --token: 52px; display: flex; align-items: center; gap: 12px }
.diary ol { padding: 0; list-style: none }
.diary li { margin: 0 }
.diary li button { display: grid; grid-template-columns: auto 62px 1fr; align-items: baseline; gap: 7px; width: 100%; padding: 4px 6px; border-radius: 6px; font-size: 0.86rem; line-height: 1.3; text-align: left }
.diary li button:hover { background: var(--paper) }
.diary li button[aria-current="true"] { background: #fdf0c3 }
.ordinal { min-width: 20px; padding: 0 3px; border-radius: 10px; background: var(--red); color: #fff; font-size: 0.75rem; font-weight: 700; line-height: 20px; text-align: center }
.when { color: var(--faded-ink); text-align: right; white-space: nowrap }
.when b { display: block; color: var(--ink) }
.diary.of-week li button { grid-template-columns: auto 80px 1fr }
