p { margin: 0 0 8px; font-size: 0.85rem }
ul { display: grid; gap: 4px; margin: 0; padding: 0; list-style: none }

.leader {
  display: flex;
  flex-wrap: wrap;
  align-items: center;
  gap: 4px 8px;
  margin: 0;
  padding: 4px 10px;
  border-radius: var(--radius);
  background: var(--tile);
}

h3 { flex: 0 0 11.5rem; margin: 0; font: 400 0.85rem / 2 var(--font-sans); letter-spacing: 0; white-space: nowrap }
h3 b { display: inline-block; width: 1.2em; font: 700 1.2rem var(--font-heading) }
h3 em { margin-left: 0.3em; font-style: normal; font-weight: 600 }
.leader div { display: flex; flex: 1 1 14rem; flex-wrap: wrap; gap: 4px }
.leader div:empty { display: none }
.entry { border: 1px solid var(--edge); font: 600 0.85rem var(--font-heading); letter-spacing: 0.04em }

/* At home the entries can't be chosen, but they're still there to be read. */
.entry:disabled { opacity: 1; background: none }
