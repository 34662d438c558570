.loan { display: flex; flex-wrap: wrap; align-items: center; gap: 0.5rem; margin-bottom: 0.6rem; padding: 0.4rem 0.8rem; border: 1px solid var(--brass); border-radius: 10px; background: color-mix(in srgb, var(--brass) 25%, var(--panel)) }
p { flex: 1 1 18rem; margin: 0 }
button { background: var(--panel) }
