.replay .sky { transition-duration: 1s }
.replay .sun, .followed, .carrier, .date { transition: transform 0.9s ease-in-out }
.carrier { animation: arrive 0.5s ease-out }
.followed { filter: drop-shadow(0 0 3px #fff) }

.date rect { fill: var(--ink) }
.date text { font: 700 16px var(--font-sans); text-anchor: middle; fill: var(--cream) }

.thread { fill: none; stroke: #8d7358; stroke-width: 2.5; stroke-dasharray: 2 6; stroke-linecap: round }
.thread.passed { stroke: #d9402f; stroke-width: 3.5; stroke-dasharray: none }
.pin rect { fill: #7b6552 }
.pin text { font: 700 14px var(--font-sans); text-anchor: middle; fill: #fff }
.pin.passed rect { fill: var(--red) }
.pin.shown rect { stroke: #fff; stroke-width: 3 }

/* The street stays in view while a piece or an entry is picked, however far down it is. */
@media (min-height: 600px) {
  .replay { position: sticky; top: 0; z-index: 5 }
  :root:has(.replay) { scroll-padding-top: var(--street-height) }
}
