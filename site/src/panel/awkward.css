.awkward { display: inline-flex; margin-right: 0.2em; vertical-align: -0.1em }
.awkward :global(svg) { width: 1em; height: 1em; color: var(--ink); fill: #ff9d42 }
