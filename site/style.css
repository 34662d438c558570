@import "stet/look";

@palette { color: #b8323f; gray: warm }

:root {
  --font-heading: "Iowan Old Style", "Palatino Linotype", Palatino, Georgia, serif;
  --paper: light-dark(#f4ead8, #1f1915);
  --panel: light-dark(#fffaf0, #2b231d);
  --rule: light-dark(#e0cfb2, #473a2f);
  --ink: #3a2618;
  --wood: #e6bd7f;
  --wood-edge: #a9753d;
  --brass: #d9b04a;
  --love: #ff6b8a;
  --trouble: #ff8f2b;
}

/* A joint has the same color on its pin, its rod, its cam and its chart. */
.joint-waist { --joint: #35b0a2 }
.joint-neck { --joint: #5f9df2 }
.joint-arm { --joint: #b684e0 }

.tone-love { --tone: var(--love) }
.tone-trouble { --tone: var(--trouble) }
.tone-aside { --tone: #c2b59f }

h2 { font-family: var(--font-heading); letter-spacing: 0 }
html, body { background: var(--paper) }
