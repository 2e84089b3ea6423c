.chalkboard { --board: #2b3d37; --chalk: #f1efe2; --pink-chalk: #ffb0a3; grid-area: slate; gap: 2px; padding: 8px 10px; border: 5px solid #9a6a40; background: var(--board); color: var(--chalk) }
.chalkboard svg { width: 100%; height: 200px; margin: auto; overflow: visible; text-anchor: middle }
.chalkboard p { display: grid; place-items: center; min-height: 36px; color: #cbd5c9; font-size: 0.82rem; line-height: 1.3; text-align: center }

.member > circle { fill: #5c7469 }
.member text { font-size: 11.5px; fill: #cbd5c9 }

.debt { color: var(--chalk) }
.debt path { fill: none; stroke: currentColor; stroke-width: 2; stroke-linecap: round; stroke-linejoin: round }
.debt circle { fill: var(--board) }
.debt text { font-size: 15px; font-weight: 700; fill: currentColor }
.debt.overdue { color: var(--pink-chalk) }
.debt.overdue circle { r: 11px; fill: var(--red); stroke: currentColor; stroke-width: 1.5 }
.debt.overdue text { fill: #fff }
.chalkboard .overdue-line { min-height: 0; color: var(--pink-chalk); font-weight: 700 }
.chalkboard .circling { color: var(--gold) }
.circling .shaft { stroke-dasharray: 5; animation: circulate 0.6s linear infinite }

.debts-in-words { margin-top: 4px; padding: 4px 0 0; border-top: 1px solid #5c7469; list-style: none; font-size: 0.82rem; line-height: 1.35 }
.debts-in-words li { margin: 0 }

/* The words make the slate taller, and the panels beside it keep about the height that it had. */
@media (min-width: 641px) {
  .desk:has(.debts-in-words) > .panel { align-self: start; min-height: 289px }
}

.cancel, .cancel:hover { min-height: 36px; background: var(--gold); color: var(--ink); font-weight: 700 }

@keyframes circulate { to { stroke-dashoffset: -10 } }
