/* The width follows the window's height, so that the whole toy and its crank stay in sight. */
.page { max-width: max(75rem, 172dvh); margin: 0 auto; padding: 0.6rem 1rem 1rem }
header { display: flex; flex-wrap: wrap; align-items: center; justify-content: space-between; gap: 0.4rem; margin-bottom: 0.6rem }
h1 { margin: 0; color: var(--primary-text); font-size: clamp(1.5rem, 5vw, 2.1rem); font-style: italic }

main {
  display: grid;
  grid-template:
    "brief theater workbench" auto
    "replay theater workbench" 1fr
    "timing timing timing" auto / minmax(15.5rem, 4fr) 10fr 6.6fr;
  gap: 0.75rem;
}

.panel { min-width: 0; padding: 0.8rem; border: 1px solid var(--rule); border-radius: 14px; background: var(--panel) }
.brief { grid-area: brief }
.theater { grid-area: theater; padding: 0; overflow: hidden }
.workbench { grid-area: workbench }
.replay { grid-area: replay; display: flex; flex-direction: column }
.timing { grid-area: timing }

/* While layout.stet has the panels' heights locked, nothing in one may lengthen the page, or scroll it by moving. */
.locked { overflow-anchor: none }
.locked .panel { overflow: clip }

/* With Move, the lanes come before the replay. A drag can change the replay's length, which would
   otherwise shift them once it's let go and the panels are unlocked. */
@media (width < 68rem) {
  main { grid-template: "theater workbench" auto "brief replay" auto "timing timing" auto / 5fr 4fr }
  .with-move { grid-template-areas: "theater workbench" "timing timing" "brief replay" }
}

@media (width < 46rem) {
  .page { padding-inline: 0.5rem }
  main { grid-template: "brief" "theater" "workbench" "replay" "timing" / 1fr }
  .with-move { grid-template-areas: "brief" "theater" "workbench" "timing" "replay" }
}
