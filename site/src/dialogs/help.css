p { margin: 0 0 12px }
ul { display: grid; grid-template-columns: repeat(auto-fit, minmax(15rem, 1fr)); gap: 6px; margin: 0 0 12px; padding: 0 }

li {
  display: flex;
  align-items: center;
  gap: 10px;
  margin: 0;
  padding: 6px 10px;
  border-radius: var(--radius);
  background: var(--tile);
  font-size: 0.8rem;
  line-height: 1.3;
}

li strong { display: block }
li :global(svg) { flex: none; width: 22px; height: 22px }
