.frame { width: min(40rem, 100vw - 16px); max-width: none; background: var(--paper) }
header { display: flex; align-items: center; justify-content: space-between }
h2 { margin: 0; font-size: 1.5rem; font-style: italic }
