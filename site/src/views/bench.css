.cams { display: grid; grid-template-columns: repeat(6, 1fr); gap: 0.2rem; border: 0; box-shadow: none }
.cams :global([role=tab]) { display: block; height: auto; margin: 0; padding: 0; border: 0; box-shadow: none }
.cam-tab { display: grid; padding: 0.25rem 0; border-bottom: 3px solid var(--joint); border-radius: 6px 6px 2px 2px; line-height: 1.15; text-align: center; font-weight: 600 }
.cam-tab small { color: inherit; font-size: 0.72rem; font-weight: 400 }
:global([aria-selected=true]) .cam-tab { background: var(--joint); color: #1c130c }

.bench { display: grid; gap: 0.6rem; margin: 0; padding: 0.6rem 0 0 }
.tools { display: flex; flex-wrap: wrap; align-items: center; gap: 0.4rem }
.segmented { margin-inline-end: auto }
.advice { min-height: 4lh; margin: 0; color: var(--muted-foreground); font-size: 0.85rem }
.reading { margin: 0; text-align: center; font-variant-numeric: tabular-nums }
