.calls { grid-area: calls }
.calls ul { display: grid; gap: 6px; padding: 0; list-style: none }
.calls li { margin: 0 }
.wait { margin-top: auto }

.call { display: grid; justify-content: start; gap: 0; width: 100%; padding: 5px 9px; border-left: 6px solid; border-radius: 6px; background: var(--paper); font-size: 0.82rem; line-height: 1.3; text-align: left }
.call:hover { background: #eedfbf }
.call strong { font-size: 0.94rem }
.call.too-far { opacity: 0.6 }
.order { color: var(--faded-ink) }
.timing { color: var(--green); font-weight: 600 }
.timing.urgent { color: var(--red) }
