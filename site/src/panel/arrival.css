.arrival {
  display: flex;
  flex-direction: column;
  gap: var(--gutter);
  grid-area: controls;
  padding: var(--gutter);
}

h2 { margin: 0; font-size: clamp(1.4rem, 4vmin, 2.2rem); font-style: italic; text-align: center }
ul { display: grid; gap: 6px; margin: 0; padding: 0; list-style: none }

li {
  display: flex;
  align-items: center;
  gap: 14px;
  margin: 0;
  padding: calc(var(--gutter) - 4px) 14px;
  border: 1px solid var(--edge);
  border-radius: var(--radius);
  font-size: 1.3rem;
  line-height: 1.3;
}

li.met { background: var(--tile) }
strong { display: block; font-size: 1rem }
small { display: block; font-size: 0.85rem }
.actions { display: flex; flex-wrap: wrap; gap: 8px }
.actions button { flex: 1 1 auto; height: 46px }

@media /* packed */ (max-width: 640px) and (max-height: 660px), (max-height: 500px), (orientation: portrait) and (max-height: 660px) {
  .arrival, ul { gap: 4px }
  h2 { line-height: 1.2 }
  li { gap: 10px; padding: 3px 10px; line-height: 1.2 }
  .actions button { height: 40px; min-height: 0 }
}
