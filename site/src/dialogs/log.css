/* The five columns have to fit a phone. */
@media /* phone */ (max-width: 640px) {
  .days :global(table) { font-size: 0.7rem }
  .days :global(tr > :is(th, td)) { padding-inline: 3px !important; white-space: normal }
}
