.caption { display: flex; align-items: center; gap: 0.8rem; min-height: 3.7rem; padding: 0.4rem 0.9rem; background: var(--ink); color: #f6e9d2 }
p { display: grid; flex: 1; margin: 0; line-height: 1.35 }
strong { color: color-mix(in srgb, var(--tone, #f6e9d2) 70%, white) }
button { flex: none; background: var(--love); color: #1c130c; font-weight: 600 }
span { font-size: 0.85rem }

/* Here the words wrap, and they change as the crank turns and after a stroke, when no panel is
   locked. A fixed height keeps the crank's buttons and the cam below from shifting then. */
@media (width < 46rem) { .caption { height: 6.2rem; overflow-y: auto } }
