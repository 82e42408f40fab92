.builder {
  display: flex;
  flex-direction: column;
  gap: var(--gutter);
  padding: 8px var(--gutter) var(--gutter);
}

.words { display: grid; grid-template-columns: minmax(0, 1fr) auto; gap: 8px; align-items: center }
.swap { grid-area: 1 / 2 / 3 }

.word {
  display: flex;
  grid-column: 1;
  align-items: center;
  gap: 8px;
  height: 58px;
  padding: 0 12px;
  border: 2px solid var(--edge);
  border-radius: var(--radius);
  background: var(--tile);
  text-align: start;
}

.word[aria-pressed="true"] { border-color: var(--primary-text) }
.in-pencil .word { border-style: dashed }
.side { flex: 0 0 5.2rem; font-size: 0.68rem; letter-spacing: 0.06em; line-height: 1.3; text-transform: uppercase }
.side em { display: block; color: var(--loss); font-style: normal; font-weight: 700 }
.letters { flex: 1; font: 700 1.6rem var(--font-heading); letter-spacing: 0.12em; white-space: nowrap }
.spelling-word :global(svg) { color: var(--gain) }
.spelling-dead_end .letters, .spelling-dead_end :global(svg) { color: var(--loss) }

/* A caret shows where the next letter goes. */
.word[aria-pressed="true"] .letters::after {
  content: "";
  display: inline-block;
  width: 2px;
  height: 0.9em;
  background: var(--primary-text);
  vertical-align: -0.1em;
}

.roster { display: grid; grid-template-columns: repeat(9, minmax(0, 1fr)); gap: 3px }

.goose {
  position: relative;
  display: flex;
  flex-direction: column;
  align-items: center;
  min-width: 0;
  padding: 0 0 3px;
  overflow: hidden;
  border: 1px solid var(--edge);
  border-radius: 8px;
  background: var(--tile);
  box-shadow: 0 2px 0 var(--edge);
  font-variant-numeric: tabular-nums;
  gap: 0;
  line-height: 1.3;
}

.letter { width: 100%; padding: 5px 0; font: 700 1.3rem var(--font-heading); text-align: center }
.has-led .letter { background: var(--gold); color: var(--ink) }
.goose[aria-pressed="true"] { border-color: var(--primary); box-shadow: none; translate: 0 2px }
.goose[aria-pressed="true"] .letter { background: var(--primary); color: white }
.goose.has-led[aria-pressed="true"] .letter { color: var(--gold) }
.goose.worn-out { border-color: var(--loss); background: color-mix(in srgb, var(--loss) 16%, var(--tile)) }
.mark { position: absolute; top: 0; left: 0; display: flex; font-size: 11px }
.now { font-size: 0.85rem; font-weight: 700 }
.after { font-size: 0.7rem }

/* A change alone is as tall as the two energies, so that nothing moves from one day to the next. */
.change { padding-block: calc(0.5lh * 0.7 / 0.85); font-size: 0.85rem; font-weight: 700 }

.gain { color: var(--gain) }
.loss { color: var(--loss) }

.remark { display: grid; align-items: center; min-height: 2.7em; margin: 0; font-size: 0.95rem; line-height: 1.35 }
.tone-good { color: var(--gain); font-weight: 600 }
.tone-bad { color: var(--loss) }

.actions { display: flex; gap: 8px }
.actions button { height: 46px; min-width: 46px }
.actions .primary { flex: 1; font-size: 1.05rem }
.help { flex-direction: column; gap: 0; padding: 0 8px; font-size: 0.875rem; line-height: 1.2 }
.help span { display: flex; align-items: center; gap: 6px }
.help small { color: inherit; font-size: 0.7rem; font-weight: 400 }

/* Hint keeps its width when its cost goes, or Fly would slide under the next tap. */
.actions .help { flex: none; min-width: 6rem }

/* The keys are set out as the stragglers are. */
@media /* roomy */ (min-width: 861px) and (min-height: 720px) {
  .roster { flex: 1; grid-template-columns: repeat(3, 1fr); gap: 8px; max-height: 300px }
  .goose { flex-direction: row; padding: 0 }
  .letter { display: grid; flex: 0 0 46px; place-items: center; height: 100%; border-right: 1px solid var(--edge); font-size: 1.7rem }
  .mark { top: 4px; left: 4px; font-size: 16px }
  .now { margin-left: auto; font-size: 1.15rem }
  .after { margin: 0 auto 0 2px; font-size: 0.85rem }
  .change { margin: auto; padding: 0; font-size: 1.15rem }
}

@media /* compact */ (max-width: 640px), (max-height: 620px), (orientation: portrait) and (max-height: 820px) {
  .builder { gap: 6px }
  .words { grid-template-columns: minmax(0, 1fr) auto minmax(0, 1fr); gap: 4px }
  .swap { grid-area: 1 / 2 }
  .word { flex-wrap: wrap; grid-column: auto; align-content: center; gap: 0; height: 50px; padding: 0 8px }
  .side { flex-basis: 100%; font-size: 0.6rem; white-space: nowrap }
  .side em { display: inline; margin-left: 0.5em }
  .letters { font-size: min(1.15rem, 5vw); letter-spacing: 0.04em }
  .letter { padding: 2px 0 }
  .remark { font-size: 0.85rem; text-align: center }
}

@media /* narrow */ (max-width: 400px) {
  .actions { gap: 4px }
  .actions button { min-width: 40px; padding-inline: 8px; font-size: 0.8rem }
  .actions .primary { font-size: 0.9rem }
}

@media /* packed */ (max-width: 640px) and (max-height: 660px), (max-height: 500px), (orientation: portrait) and (max-height: 660px) {
  .builder { justify-content: space-between; gap: 4px; padding-block: 4px }
  .word, .swap { height: 40px; min-height: 0 }
  .side, .letters, .goose { line-height: 1.15 }
  .letter { padding: 1px 0; font-size: 1.1rem; line-height: 1.2 }
  .remark { min-height: 2.4em; font-size: 0.8rem; line-height: 1.2 }
  .actions button { height: 40px; min-height: 0 }
}

@media (forced-colors: active) {
  .word[aria-pressed="true"] .letters::after { background: currentColor }
}
