.forecast {
  display: grid;
  grid-template-columns: repeat(4, minmax(0, 1fr));
  gap: 6px;
  margin: 0;
  padding: 0 var(--gutter) 8px;
  list-style: none;
}

li { display: grid; grid-template-columns: minmax(0, 1fr); margin: 0 }

.card {
  display: flex;
  flex-direction: column;
  align-items: center;
  justify-content: start;
  gap: 0;
  height: auto;
  min-height: 0;
  padding: 8px 0 2px;
  border: 2px solid transparent;
  border-radius: var(--radius);
  background: color-mix(in srgb, var(--hue) 13%, var(--tile));
  box-shadow: none;
  font-size: 0.8rem;
  font-weight: 400;
  line-height: 1.35;
  white-space: nowrap;
}

.card[aria-pressed="true"] { border-color: var(--hue); border-style: dashed }
.today .card { border-style: solid }
li :global(svg) { width: 30px; height: 30px; margin: 3px 0; color: var(--hue) }
small { color: inherit; font-size: 0.7rem }
.day { font-size: 0.68rem; letter-spacing: 0.06em; text-transform: uppercase }
.today .day { font-weight: 700 }

.plan { align-self: stretch; margin: 4px 2px 0; border-radius: 6px; font-size: 0.7rem; line-height: 1.6; text-align: center }
.plan b { font-family: var(--font-heading); font-size: 1.15em; line-height: 1 }
.plan-good { background: var(--gain); color: var(--paper) }
.plan-refused { background: var(--loss); color: var(--paper) }
.plan-unchecked { background: var(--edge) }

.weather-calm { --hue: light-dark(#b07d0a, #f0c050) }
.weather-tailwind { --hue: light-dark(#23835a, #6fdca3) }
.weather-thermals { --hue: light-dark(#cf6417, #ffa561) }
.weather-headwind { --hue: light-dark(#5b4f9e, #b3a7f5) }
.weather-west_wind, .weather-east_wind { --hue: light-dark(#2671b3, #7dbcf5) }
.weather-home { --hue: var(--primary-text) }

@media /* compact */ (max-width: 640px), (max-height: 620px), (orientation: portrait) and (max-height: 820px) {
  .card { position: relative; padding: 3px 0 0; font-size: 0.75rem; line-height: 1.25 }
  .plan { margin: 1px 0 0; border-radius: 0 0 8px 8px; font-size: 0.62rem; letter-spacing: -0.02em; line-height: 1.3 }
  li :global(svg) { position: absolute; top: 2px; right: 6px; width: 16px; height: 16px; margin: 0 }
  .day { margin-right: 16px }
}

@media /* packed */ (max-width: 640px) and (max-height: 660px), (max-height: 500px), (orientation: portrait) and (max-height: 660px) {
  .forecast { gap: 3px; padding-bottom: 2px }
  .card { padding: 1px 0 0; line-height: 1.15 }
  li :global(svg) { top: 1px; right: 4px; width: 13px; height: 13px }
}
