h2 { margin: 0 0 0.4rem; font-size: 1.15rem }
ol { display: grid; flex: 1; align-content: start; gap: 0.15rem; margin: 0 -0.4rem; padding: 0; overflow-y: auto; list-style: none }
li { margin: 0 }
button { display: grid; grid-template-columns: auto 1fr auto; gap: 0 0.5rem; align-items: start; width: 100%; padding: 0.4rem; border-radius: 8px; outline-offset: -2px; text-align: start }
button:hover, button[aria-current=true] { background: color-mix(in srgb, var(--tone) 16%, transparent) }
.tag { grid-row: span 2; width: 1.35rem; border-radius: 1rem; background: var(--tone); color: #1c130c; font-size: 0.78rem; font-weight: 700; line-height: 1.35rem; text-align: center }
.when { color: var(--muted-foreground); font-variant-numeric: tabular-nums }
small { grid-column: 2 / 4; color: var(--muted-foreground) }

/* Beside the stage, a long list scrolls and doesn't stretch the row. */
@media (width >= 68rem) { ol { min-height: 6rem; contain: size } }
