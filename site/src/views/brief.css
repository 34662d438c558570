h2 { margin: 0; font-size: 1.5rem }
p { margin: 0.3rem 0 0.7rem }
.goals { display: grid; gap: 0.4rem; margin: 0 0 0.5rem; padding: 0; list-style: none; font-size: 0.85rem; line-height: 1.3 }
li { display: flex; gap: 0.5rem; margin: 0; color: var(--muted-foreground) }
.met { color: inherit }

/* On a line of its own, a longer number can't wrap the goal. On a phone that would shift the cam
   below when a stroke ends or a key carves, since layout.stet keeps it still only during a press. */
.so-far { display: block }

details { margin: 0; padding: 0; border: 0 }
summary { padding-block: 0.2rem; color: var(--primary-text) }

.heart-icon { flex: none; width: 1.4em; height: 1.3em; fill: none; stroke: currentColor; stroke-width: 1.8; stroke-linejoin: round; opacity: 0.55 }
.full { fill: #e0405a; stroke: #e0405a; opacity: 1 }
