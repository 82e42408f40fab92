.progress {
  display: flex;
  align-items: center;
  gap: 10px;
  padding: calc(var(--gutter) - 6px) var(--gutter) calc(var(--gutter) - 8px);
}

h2 { margin: 0; font-size: 1.1rem; white-space: nowrap }

ol { display: flex; flex: 1; align-items: center; gap: 2px; min-width: 0; margin: 0; padding: 0; list-style: none }

li {
  display: grid;
  flex: 1;
  place-items: center;
  height: 6px;
  min-width: 0;
  margin: 0;
  border-radius: 4px;
  background: var(--edge);
  font-size: 0.7rem;
  font-weight: 700;
  line-height: 1;
  transition: height 300ms;
}

li.today { height: 20px; background: var(--primary) }
li.flown { height: 20px; background: var(--gold); color: var(--ink) }

@media /* narrow */ (max-width: 400px) {
  .progress { gap: 6px }
  h2 { font-size: 1rem }
  ol { gap: 1px }
}

@media /* packed */ (max-width: 640px) and (max-height: 660px), (max-height: 500px), (orientation: portrait) and (max-height: 660px) {
  .progress { padding-block: 0 }
  button { height: 30px; min-height: 0 }
}

/* A high-contrast theme would take away the backgrounds, which are all that most days have. */
@media (forced-colors: active) {
  li { forced-color-adjust: none; outline: 1px solid CanvasText; outline-offset: -1px; background: Canvas }
  li.today { background: Highlight }
  li.flown { outline: none }
}
