.morning-note { display: flex; flex-wrap: wrap; gap: 6px 36px; padding: 10px 18px; border-bottom: 3px solid var(--ink); background: var(--cream); font-size: 0.86rem; line-height: 1.35; outline: none }
.morning-note header { display: flex; flex-direction: column; align-items: start; gap: 6px }
.morning-note h2 { font-size: 1.2rem; font-style: italic; line-height: 1.2 }
.morning-note h3 { font-size: 1rem; line-height: 1.3 }
.morning-note ul { padding: 0; list-style: none }
.morning-note li { margin: 0 }

@media (max-width: 1120px) {
  .morning-note { padding-inline: 12px }
  .morning-note header { flex-direction: row; align-items: center; justify-content: space-between; width: 100% }
}
