nav { display: flex; gap: 0.25rem }
button { display: grid; justify-items: center; gap: 0; padding: 0.25rem 0.7rem; border: 1px solid transparent; border-radius: 9px; font-size: 0.85rem; white-space: nowrap }
button:hover { border-color: var(--rule) }
button[aria-current=true] { border-color: var(--primary); background: var(--panel) }
.won { display: flex; font-size: 0.65rem }
.numeral { display: none; font-weight: 700 }

@media (width < 75rem) {
  nav { order: 1; flex-basis: 100% }
  button { flex: 1; padding-inline: 0.3rem }
}

@media (width < 46rem) {
  .numeral { display: block }
  .title { position: absolute; width: 1px; overflow: hidden; clip-path: inset(50%) }
}
