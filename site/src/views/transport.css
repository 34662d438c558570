.transport { display: flex; align-items: center; gap: 0.5rem; padding: 0.6rem 0.8rem }
.transport button { flex: none }
.primary { min-width: 9.2rem }
input { flex: 1; min-width: 0 }
.angle { flex: none; width: 2.6rem; text-align: end; font-weight: 600; font-variant-numeric: tabular-nums }

@media (width < 30rem) {
  .transport { flex-wrap: wrap }
  .transport .primary { flex: 1 }
  input { order: 1; flex-basis: 100% }
}
