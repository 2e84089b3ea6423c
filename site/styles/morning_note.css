.morning-note { display: flex; flex-wrap: wrap; gap: 6px 36px; padding: 10px 18px; border-bottom: 3px solid var(--ink); background: var(--cream); font-size: 0.86rem; line-height: 1.35; outline: none }
.morning-note header { display: flex; flex-direction: column; align-items: start; gap: 6px }
.morning-note h2 { font-size: 1.2rem; font-style: italic; line-height: 1.2 }
.morning-note h3 { font-size: 1rem; line-height: 1.3 }
.morning-note ul { padding: 0; list-style: none }
.morning-note li { margin: 0 }

@media (max-width: 1120px) {
  .morning-note { padding-inline: 12px }

  /* A low window scrolls down to show the street, and the note's first lines pass under its heading. */
  .morning-note header { position: sticky; top: 0; flex-direction: row; align-items: center; justify-content: space-between; width: 100%; background: var(--cream); box-shadow: 0 7px 5px -5px #35261f60 }
}
