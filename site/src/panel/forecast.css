.forecast {
  display: grid;
  grid-template-columns: repeat(4, minmax(0, 1fr));
  gap: 6px;
  margin: 0;
  padding: 0 var(--gutter) 8px;
  list-style: none;
}

li {
  display: flex;
  flex-direction: column;
  align-items: center;
  margin: 0;
  padding: 8px 0;
  border: 2px solid transparent;
  border-radius: var(--radius);
  background: color-mix(in srgb, var(--hue) 13%, var(--tile));
  font-size: 0.8rem;
  line-height: 1.35;
  white-space: nowrap;
}

li.today { border-color: var(--hue) }
li :global(svg) { width: 30px; height: 30px; margin: 3px 0; color: var(--hue) }
small { color: inherit; font-size: 0.7rem }
.day { font-size: 0.68rem; letter-spacing: 0.06em; text-transform: uppercase }
.today .day { font-weight: 700 }

.weather-calm { --hue: light-dark(#b07d0a, #f0c050) }
.weather-tailwind { --hue: light-dark(#23835a, #6fdca3) }
.weather-thermals { --hue: light-dark(#cf6417, #ffa561) }
.weather-headwind { --hue: light-dark(#5b4f9e, #b3a7f5) }
.weather-west_wind, .weather-east_wind { --hue: light-dark(#2671b3, #7dbcf5) }
.weather-home { --hue: var(--primary-text) }

@media (max-width: 640px), (max-height: 620px) {
  li { position: relative; padding: 3px 0; font-size: 0.75rem; line-height: 1.25 }
  li :global(svg) { position: absolute; top: 2px; right: 6px; width: 16px; height: 16px; margin: 0 }
  .day { margin-right: 16px }
}

@media (max-width: 640px) and (max-height: 660px), (max-height: 500px) {
  .forecast { gap: 3px; padding-bottom: 4px }
  li { padding: 1px 0; line-height: 1.15 }
  li :global(svg) { top: 1px; right: 4px; width: 13px; height: 13px }
}
