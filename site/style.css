@import "stet/look";

@palette { color: #1f6470; gray: warm }

/* The layouts. A window can have several at once. Browsers can't name a media query, and Stet's
   build doesn't, so each use is a copy that's marked with its name. src/layouts.tests fails if one
   has no name, or differs from its definition here.

   tight = (max-width: 920px)
     The title and the header's five buttons only just share a line.

   stacked = (max-width: 860px) and (orientation: portrait), (max-width: 640px)
     The controls are above and below the sky, and not beside it.

   roomy = (min-width: 861px) and (min-height: 720px)
     There's room for bigger keys for the geese.

   compact = (max-width: 640px), (max-height: 620px), (orientation: portrait) and (max-height: 820px)
     There's no room for full-sized controls. An upright window has to stack them under the sky, so
     it needs more height.

   packed = (max-width: 640px) and (max-height: 660px), (max-height: 500px), (orientation: portrait) and (max-height: 660px)
     On the shortest screens, the controls are packed so that a day needs no scrolling.

   phone = (max-width: 640px)
     A dialog has only a phone's width.

   wider-than-phone = (min-width: 641px)
     A dialog has its full width.

   narrow = (max-width: 400px)
     The row of buttons and the row of days only just fit.
*/

:root {
  --radius: 10px;
  --gutter: 16px;
  --font-heading: "Iowan Old Style", "Palatino Linotype", Palatino, Georgia, serif;
  --paper: light-dark(#faf6ec, #161d21);
  --tile: light-dark(#fffefb, #222c32);
  --edge: light-dark(#d9cfba, #3a474f);
  --secondary: light-dark(#f1e9d6, #242f35);
  --ink: #1d2b33;
  --gold: #ffd166;
  --gain: light-dark(#1a6e45, #6fdca3);
  --loss: light-dark(#b52f23, #ff8f80);
}

body { background: var(--paper) }
button { touch-action: manipulation }

/* The frame. The sky takes all the room that the controls leave. */

#game {
  display: grid;
  grid-template: auto 1fr / minmax(0, 1fr);
  min-height: 100dvh;
  max-width: none;
  margin: 0;
  padding: 0;
  outline: none;
}

#game > header {
  display: flex;
  align-items: center;
  gap: 4px;
  min-height: 52px;
  padding: 0 12px 0 16px;
  border-bottom: 1px solid var(--edge);
}

h2 { font-family: var(--font-heading) }
h1 { margin: 0 auto 0 0; font-size: 1.45rem; font-style: italic; white-space: nowrap }

.play {
  display: grid;
  grid-template:
    "sky progress" auto
    "sky forecast" auto
    "sky controls" 1fr / minmax(0, 1fr) 400px;
}

/* The canvas is taken out of the flow, or its own pixels would prop its box open. If it were any
   shorter, the geese's tags would run into each other. */
.sky { grid-area: sky; position: relative; min-height: 240px }
.sky canvas { position: absolute; inset: 0; width: 100%; height: 100%; touch-action: none }
.sky.over-goose { cursor: pointer }

.progress { grid-area: progress }
.forecast { grid-area: forecast }
.builder { grid-area: controls }

@media /* tight */ (max-width: 920px) {
  h1 { font-size: 1.2rem }
  #game > header button { min-width: 40px; padding-inline: 6px; font-size: 0.85rem }
}

@media /* stacked */ (max-width: 860px) and (orientation: portrait), (max-width: 640px) {
  h1 { font-size: 1.05rem; line-height: 1; white-space: normal }
  #game > header { min-height: 44px; gap: 0; padding: 0 4px 0 10px }
  .play { grid-template: "progress" auto "forecast" auto "sky" 1fr "controls" auto / minmax(0, 1fr) }
  :root { --gutter: 8px }
}

@media /* packed */ (max-width: 640px) and (max-height: 660px), (max-height: 500px), (orientation: portrait) and (max-height: 660px) {
  :root { --gutter: 8px }
  #game > header { min-height: 37px }
  #game > header button { height: 36px; min-height: 0 }
}

/* In a high-contrast theme, the look gives whatever is chosen the theme's color for chosen text, and
   stops forcing its colors. So none of our own may be left in it or behind it. */
@media (forced-colors: active) {
  #game :is([aria-pressed="true"], [aria-current="true"]) { border-color: ButtonText; background: Highlight }
  #game :is([aria-pressed="true"], [aria-current="true"]) * { background: none; color: inherit }
  #game button:disabled { border-color: GrayText; color: GrayText; opacity: 1 }
}
