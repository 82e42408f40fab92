.reminder {
  z-index: 1;
  grid-area: sky;
  place-self: start;
  margin: var(--gutter);
  padding: 10px 14px;
  border-radius: var(--radius);
  background: rgb(255 250 240 / 0.85);
  color: var(--ink);
  font-size: 0.85rem;
  line-height: 1.4;
  pointer-events: none;
}

p { margin: 0 }
strong { font: 700 1.5em var(--font-heading); word-spacing: 0.1em }

@media /* compact */ (max-width: 640px), (max-height: 620px), (orientation: portrait) and (max-height: 820px) {
  .reminder { margin: 5px; padding: 4px 7px; font-size: 0.62rem; line-height: 1.3 }
  strong { font-size: 1.25em }
}
