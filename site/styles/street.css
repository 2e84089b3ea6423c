:root { --street-height: clamp(292px, min(32vw, 100dvh - 390px), 580px) }

/* On a narrow screen the street scrolls sideways, at the width that street_frame.stet gives it. */
.street { overflow-x: auto; scroll-behavior: smooth; border-bottom: 3px solid var(--ink); user-select: none }
.street > svg { display: block; width: 100%; height: var(--street-height) }

.sky { transition: fill 3s }
.sun { transition: transform 0.4s linear }
.stall-sign { font: 700 17px var(--font-heading); text-anchor: middle; fill: var(--ink) }

.pile { animation: pop 0.35s ease-out }
.pile-count {
  font: 700 14px var(--font-sans);
  fill: #fff;
  stroke: #4b342a;
  stroke-width: 4;
  stroke-linejoin: round;
  paint-order: stroke;
}

@keyframes pop {
  from { scale: 0.5; opacity: 0 }
  60% { scale: 1.12; opacity: 1 }
}

.pitch { cursor: pointer; outline: none }
.spotlight { fill: #fff; fill-opacity: 0; transition: fill-opacity 0.2s }
.pitch:hover .spotlight { fill-opacity: 0.25 }
.pitch[aria-current="true"] .spotlight { fill-opacity: 0.45 }
.pitch:focus-visible .spotlight { stroke: var(--ink); stroke-width: 3 }

.runner { pointer-events: none; transition: transform 0.4s linear }
.name-tag { font: 800 13px var(--font-sans); text-anchor: middle; fill: var(--red); stroke: var(--cream); stroke-width: 5; stroke-linejoin: round; paint-order: stroke }
.walking .stride { animation: bob 0.2s infinite }
.walking .leg { transform-origin: 0 -22px; animation: swing 0.2s infinite alternate ease-in-out }
.walking .leg.other { animation-direction: alternate-reverse }

.visitor { pointer-events: none; animation: arrive 0.35s ease-out; transition: opacity 0.7s, translate 0.7s }
.visitor.gone { opacity: 0; translate: 40px 0 }
.speech { font: 700 14px var(--font-sans); text-anchor: middle; fill: var(--ink); animation: pop 0.35s ease-out }
.bubble { fill: var(--cream); stroke: var(--ink); stroke-width: 1.5; stroke-linejoin: round }
.due { font-size: 30px }
.last-chance { font-size: 12px }
.plea.urgent { fill: var(--red) }
.plea.urgent .bubble { stroke: var(--red); stroke-width: 3 }
.thanks .bubble { fill: #e6f3dc; stroke: var(--green) }
.sorry .bubble { fill: #e2dbd2; stroke: var(--faded-ink) }

@keyframes arrive { from { opacity: 0; translate: 40px 0 } }
@keyframes bob { 50% { translate: 0 -4px } }
@keyframes swing { from { rotate: -28deg } to { rotate: 28deg } }
