:root {
  --ink: #35261f;
  --faded-ink: #6f5c4e;
  --paper: #f5ead3;
  --cream: #fffaf0;
  --rule: #dfcdab;
  --red: #c2372b;
  --green: #2c7048;
  --gold: #f4cd5b;
  --font-heading: "Iowan Old Style", "Palatino Linotype", Palatino, Georgia, "Liberation Serif", serif;
  --radius: 9px;
}

body { margin: 0 }
.page { min-height: 100dvh; background: var(--paper); color: var(--ink) }
h1, h2, h3, p, ul, ol { margin: 0 }
h1, h2, h3 { font-family: var(--font-heading); font-weight: 700; letter-spacing: 0 }

.masthead {
  display: flex;
  flex-wrap: wrap;
  align-items: center;
  gap: 6px 24px;
  padding: 8px 18px;
  background: var(--ink);
  color: var(--cream);
}
.masthead h1 { margin-right: auto; font-size: 1.5rem; font-style: italic }

.face-value { font: 700 15px var(--font-sans); text-anchor: middle; letter-spacing: -0.5px }
.token { flex: none; width: var(--token, 30px); height: var(--token, 30px); vertical-align: middle }
.token.bill { width: calc(var(--token, 30px) * 5 / 3) }
