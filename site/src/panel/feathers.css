.feathers, .feather { display: inline-flex }
.feather { color: var(--edge) }
.feather :global(svg) { width: 1.4em; height: 1.4em }
.earned { color: light-dark(#9a6a00, #ffe3a1) }
.earned :global(svg) { fill: light-dark(var(--gold), #a87b16) }
