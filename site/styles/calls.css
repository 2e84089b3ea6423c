.calls { grid-area: calls }
.calls ul { display: grid; gap: 6px; padding: 0; list-style: none }
.calls li { margin: 0 }
.wait { margin-top: auto }
.call-count { display: none }

.call { display: grid; justify-content: start; gap: 0; width: 100%; padding: 5px 9px; border-left: 6px solid; border-radius: 6px; background: var(--paper); font-size: 0.82rem; line-height: 1.3; text-align: left }
.call:hover { background: #eedfbf }
.call strong { font-size: 0.94rem }
.call.too-far { opacity: 0.75 }
.order { color: var(--faded-ink) }
.timing { color: var(--green); font-weight: 600 }
.timing.urgent { color: var(--red) }

/* A phone shows only part of the street, so the calls stay in view along the bottom.
   There may be room for just one, so those within reach go first, and a badge counts them all. */
@media (max-width: 640px) {
  .calls { position: fixed; inset: auto 0 0; z-index: 1; flex-direction: row; align-items: center; gap: 6px; height: 66px; padding: 0 8px; border-radius: 0; box-shadow: 0 -2px 8px #35261f30 }
  .street { scroll-margin-bottom: 66px }
  main:has(.call-count) .street { scroll-margin-bottom: 80px }
  .calls h2, .order, .wait svg { display: none }
  .calls ul { display: flex; overflow-x: auto; white-space: nowrap; reading-flow: flex-visual }
  .calls li { flex: none }
  .calls li:has(.too-far) { order: 1 }
  .call-count { position: absolute; top: -13px; left: 8px; display: flex; align-items: center; gap: 6px; padding: 0 10px; border-radius: 10px; background: var(--ink); color: var(--cream); font-size: 0.82rem; font-weight: 700; line-height: 20px }
  .calls .aside { font-size: 0.78rem; line-height: 1.2 }
  .wait { flex: none; width: 76px; margin: 0 0 0 auto; padding: 4px; line-height: 1.2; white-space: normal }
}
