@import "stet/look";

@palette { color: #f0cf8e; gray: cool }

:root {
  --night: #0b1024;
  --lamp: #f0cf8e;
  --silver: #cfe0ff;
  --ink: #e6e4dc;
  --faint: #a3abc4;
  --rule: #283052;
  --serif: "Iowan Old Style", "Palatino Linotype", Palatino, Charter, Georgia, "Liberation Serif", serif;
  --font-heading: var(--serif);
}

body { background: var(--night) }

/* The picture is on the left, and the words scroll beside it. */
.book {
  display: grid;
  grid-template-columns: minmax(0, 1fr) clamp(24rem, 40vw, 38rem);
  height: 100dvh;
  background: var(--night);
  color: var(--ink);
}

.stage { position: relative; overflow: hidden }
.stage canvas { position: absolute; inset: 0; width: 100%; height: 100% }
