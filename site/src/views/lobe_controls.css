.lobe-controls { display: grid; grid-template-columns: repeat(3, 1fr); gap: 0.4rem 0.8rem; min-width: 0; margin: 0; padding: 0; border: 0 }
label { display: grid; gap: 0.1rem; margin: 0 }
input { width: 100%; min-width: 0; font-variant-numeric: tabular-nums }
.buttons { display: flex; flex-wrap: wrap; grid-column: 1 / -1; gap: 0.4rem }
.buttons :last-child { margin-inline-start: auto }

/* It keeps its room while it's empty, so that what's below it doesn't shift as a notice comes and goes. */
.lobe-notice { min-height: 1lh; margin: -0.2rem 0; color: var(--primary-text); font-size: 0.85rem }
