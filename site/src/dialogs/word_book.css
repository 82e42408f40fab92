/* The nine tabs share the book's width. */
.leaders { gap: 0 }
.leaders :global([role="tab"]) { flex: 1; justify-content: center; min-width: 0; padding-inline: 0; font: 700 1.15rem var(--font-heading) }

/* The height is fixed, so that the tabs stay under the pointer from one page to the next. */
dl {
  display: grid;
  grid-template-columns: auto 1fr;
  align-content: start;
  align-items: baseline;
  gap: 10px 16px;
  height: min(19rem, 55dvh);
  margin: 0;
  overflow-y: auto;
}

dt { font-size: 0.8rem; white-space: nowrap }
dd { margin: 0; font: 600 1rem / 1.6 var(--font-heading); letter-spacing: 0.04em; word-spacing: 0.7em }
