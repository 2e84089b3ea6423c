:root {
  --ink: #35261f;
  --faded-ink: #6f5c4e;
  --paper: #f5ead3;
  --cream: #fffaf0;
  --rule: #dfcdab;
  --red: #c2372b;
  --green: #2c7048;
  --gold: #f4cd5b;
  --font-heading: "Iowan Old Style", "Palatino Linotype", Palatino, Georgia, "Liberation Serif", serif;
  --radius: 9px;
}

body { margin: 0 }
.page { min-height: 100dvh; background: var(--paper); color: var(--ink) }
h1, h2, h3, p, ul, ol { margin: 0 }
h1, h2, h3 { font-family: var(--font-heading); font-weight: 700; letter-spacing: 0 }

.masthead {
  display: flex;
  flex-wrap: wrap;
  align-items: center;
  gap: 6px 24px;
  padding: 8px 18px;
  background: var(--ink);
  color: var(--cream);
}
.masthead h1 { margin-right: auto; font-size: 1.5rem; font-style: italic }
.masthead nav { display: flex; gap: 6px }
.masthead button { background: #544034; color: var(--cream) }
.masthead button:hover { background: #6b5343 }
.masthead button[aria-pressed="true"] { background: var(--gold); color: var(--ink) }

.face-value { font: 700 15px var(--font-sans); text-anchor: middle; letter-spacing: -0.5px }
.token { flex: none; width: var(--token, 30px); height: var(--token, 30px); vertical-align: middle }
.token.bill { width: calc(var(--token, 30px) * 5 / 3) }

.tallies { display: flex; gap: 26px; margin: 0 }
.tallies dt { color: #d9c5a8; font-size: 0.72rem; line-height: 1.2; letter-spacing: 0.05em; text-transform: uppercase }
.tallies dd { margin: 0; font-size: 1.1rem; font-weight: 700; line-height: 1.2; font-variant-numeric: tabular-nums }

.desk {
  display: grid;
  grid-template: "calls counter slate" / 280px minmax(0, 1fr) 320px;
  gap: 14px;
  max-width: 1500px;
  margin: 0 auto;
  padding: 14px;
}

.panel { display: flex; flex-direction: column; gap: 8px; min-width: 0; padding: 12px 14px; border: 1px solid var(--rule); border-radius: 12px; background: var(--cream); outline: none }
.panel h2 { font-size: 1.2rem; line-height: 1.2 }
.aside { color: var(--faded-ink); font-size: 0.88rem }

main { position: relative }
.hint { position: absolute; inset: 10px 10px auto; display: flex; align-items: center; gap: 8px; width: fit-content; margin: 0 auto; padding: 7px 14px; border: 1.5px solid var(--ink); border-radius: 12px; background: #fdf0c3; line-height: 1.3 }
.hint svg { flex: none }

@media (max-width: 1120px) {
  .hint { position: static; width: auto; min-height: 3.6em; margin: 10px 10px 0 }
  .desk { grid-template: "counter counter" "calls slate" / 1fr 1fr }
}

@media (max-width: 640px) {
  .desk { grid-template: "counter" "slate" / minmax(0, 1fr); gap: 10px; padding: 10px 10px 80px }
  .masthead { gap: 4px 8px; padding: 8px 12px }
  .masthead h1 { font-size: 1.1rem }
  .masthead nav { gap: 4px }
  .masthead nav button { padding-inline: 9px }
  .masthead nav span { position: absolute; width: 1px; overflow: hidden; clip-path: inset(50%) }
  .tallies { order: 1; width: 100%; justify-content: space-between; gap: 8px }
}

@media (prefers-reduced-motion: reduce) {
  * { animation: none !important; transition: none !important; scroll-behavior: auto !important }
}
