.courses { display: grid; grid-template-columns: repeat(auto-fit, minmax(9rem, 1fr)); gap: 8px }

@media /* wider-than-phone */ (min-width: 641px) {
  .courses { grid-template-columns: repeat(3, 1fr) }
}

.course {
  display: grid;
  grid-template-columns: 1fr auto;
  align-items: center;
  gap: 2px;
  padding: 12px;
  border: 2px solid var(--edge);
  border-radius: var(--radius);
  background: var(--tile);
  font-size: 0.8rem;
  text-align: start;
}

.course:hover, .course[aria-current="true"] { border-color: var(--primary) }
strong { grid-column: 1 / -1; font: 700 1.1rem var(--font-heading); letter-spacing: 0.04em }
small { grid-column: 1 / -1; margin-bottom: 10px; font-size: inherit }
footer { display: flex; flex-wrap: wrap; align-items: center; gap: 8px }
footer p { flex: 1 1 14rem; margin: 0; font-size: 0.85rem }
