@import "stet/look";

@palette { color: #f0cf8e; gray: cool }

:root {
  --night: #0b1024;
  --lamp: #f0cf8e;
  --silver: #cfe0ff;
  --ink: #e6e4dc;
  --faint: #a3abc4;
  --rule: #283052;
  --serif: "Iowan Old Style", "Palatino Linotype", Palatino, Charter, Georgia, "Liberation Serif", serif;
  --font-heading: var(--serif);
}

body { background: var(--night) }

/* The picture is on the left, and the words scroll beside it. */
.book {
  display: grid;
  grid-template-columns: minmax(0, 1fr) clamp(24rem, 40vw, 38rem);
  height: 100dvh;
  background: var(--night);
  color: var(--ink);
}

.stage { position: relative; overflow: hidden }
.stage canvas { position: absolute; inset: 0; width: 100%; height: 100% }

.leaf {
  display: flex;
  flex-direction: column;
  overflow-y: auto;
  padding: 2.4rem clamp(1.25rem, 3.2vw, 3rem) 0;
  font: 1.16rem / 1.55 var(--serif);
  scrollbar-color: var(--rule) transparent;
}

.leaf > * { flex: none; animation: appear 1.4s ease-out }
.leaf p { margin: 0 0 0.7em }

@keyframes appear { from { opacity: 0 } }

h1 {
  margin: 0 0 1.6rem;
  font: italic 400 clamp(1.9rem, 2.9vw, 2.6rem) / 1.1 var(--serif);
  letter-spacing: 0;
  color: var(--silver);
}

h1.small { font-size: 1rem; color: var(--faint) }

.leaf hgroup {
  display: flex;
  flex-wrap: wrap;
  align-items: baseline;
  justify-content: space-between;
  gap: 0 1rem;
  margin-bottom: 1rem;
  padding-bottom: 0.5rem;
  border-bottom: 1px solid var(--rule);
}

.leaf h2 { margin: 0; font: 400 1.6rem / 1.2 var(--serif); letter-spacing: 0; outline: none }

.leaf h3,
.leaf hgroup p {
  margin: 0;
  font: 500 0.75rem / 1.5 var(--font-sans);
  letter-spacing: 0.13em;
  text-transform: uppercase;
  color: var(--faint);
}

.opening::first-letter {
  initial-letter: 2;
  margin-right: 0.45rem;
  color: var(--silver);
}

.summaries b { font-weight: 600; color: var(--silver) }
.outcome { font-style: italic; color: var(--silver) }

.leaf section { margin: 1.6rem 0 }
.leaf .hint { margin: 0.3rem 0 0.8rem; font-size: 0.98rem; line-height: 1.4; color: var(--faint) }

.stage.choosing #sky { cursor: crosshair; touch-action: none }

.choices { display: flex; flex-wrap: wrap; gap: 0.45rem }

.choices button {
  border: 1px solid #3a4570;
  border-radius: 2rem;
  background: none;
  font: 1rem var(--serif);
  color: var(--ink);
}

.choices button:hover:enabled { border-color: var(--silver) }

.choices button[aria-pressed="true"] {
  border-color: var(--silver);
  background: var(--silver);
  color: var(--night);
}

/* The way on stays at the foot of the page, however much there is to read. */
.onward {
  position: sticky;
  bottom: 0;
  display: flex;
  align-items: center;
  justify-content: space-between;
  gap: 1rem;
  min-height: 5rem;
  margin-top: auto;
  border-top: 1px solid var(--rule);
  background: var(--night);
  box-shadow: 0 -0.6rem 1.2rem 0.4rem var(--night);
}

.leaf .onward p { margin: 0; font-size: 1rem; font-style: italic; line-height: 1.3; color: var(--silver) }
.leaf button.primary { flex: none; padding: 0.65rem 1.2rem; border-radius: 2rem; font: 1.05rem var(--serif) }
