/* On a narrow screen the street keeps its size and scrolls sideways. */
.street { overflow-x: auto; scroll-behavior: smooth; border-bottom: 3px solid var(--ink); user-select: none }
.street > svg { display: block; width: 100%; min-width: 920px; height: clamp(292px, min(32vw, 100dvh - 390px), 580px) }

.sky { transition: fill 3s }
.sun { transition: transform 0.4s linear }
.stall-sign { font: 700 17px var(--font-heading); text-anchor: middle; fill: var(--ink) }

.pile { animation: pop 0.35s ease-out }
.pile-count {
  font: 700 14px var(--font-sans);
  fill: #fff;
  stroke: #4b342a;
  stroke-width: 4;
  stroke-linejoin: round;
  paint-order: stroke;
}

@keyframes pop {
  from { scale: 0.5; opacity: 0 }
  60% { scale: 1.12; opacity: 1 }
}
