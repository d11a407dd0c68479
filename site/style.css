@import "stet/look";

@palette { color: #f0cf8e; gray: cool }

:root {
  --night: #0b1024;
  --lamp: #f0cf8e;
  --silver: #cfe0ff;
  --rose: #ffb9c4;
  --ink: #e6e4dc;
  --faint: #a3abc4;
  --rule: #283052;
  --serif: "Iowan Old Style", "Palatino Linotype", Palatino, Charter, Georgia, "Liberation Serif", serif;
  --font-heading: var(--serif);
}

body { background: var(--night) }

/* This is the spread: the picture is on the left, and the words scroll beside it. The other three
   layouts are at the end, and share these two grids. */
.book {
  --words-under: auto minmax(0, 1fr) / minmax(0, 1fr);
  --captions-beside: 1fr auto / max(160px, min(45vw, 100dvh)) minmax(0, 1fr);

  display: grid;
  grid-template-columns: minmax(0, 1fr) clamp(min(24rem, 50vw), 40vw, 38rem);
  height: 100dvh;
  background: var(--night);
  color: var(--ink);
}

.picture { position: relative; display: grid; grid-template-rows: 1fr auto auto }
.stage { position: relative; min-height: 160px }
.stage canvas { position: absolute; inset: 0; width: 100%; height: 100% }

.leaf {
  display: flex;
  flex-direction: column;
  overflow-y: auto;
  padding: 2.4rem clamp(1.25rem, 3.2vw, 3rem) 0;
  font: 1.16rem / 1.55 var(--serif);
  scrollbar-color: var(--rule) transparent;
}

.leaf > * { flex: none; animation: appear 1.4s ease-out }
.leaf p { margin: 0 0 0.7em }

@keyframes appear { from { opacity: 0 } }

h1 {
  margin: 0 0 1.3rem;
  font: italic 400 clamp(1.9rem, 2.9vw, 2.6rem) / 1.1 var(--serif);
  letter-spacing: 0;
  color: var(--silver);
}

h1.small { font-size: 1rem; color: var(--faint) }
.leaf p.blurb { margin: -0.8rem 0 1.4rem }

.leaf hgroup {
  display: flex;
  flex-wrap: wrap;
  align-items: baseline;
  justify-content: space-between;
  gap: 0 1rem;
  margin-bottom: 1rem;
  padding-bottom: 0.5rem;
  border-bottom: 1px solid var(--rule);
}

.leaf h2 { margin: 0; font: 400 1.6rem / 1.2 var(--serif); letter-spacing: 0; outline: none }

.leaf h3,
.leaf hgroup p {
  margin: 0;
  font: 500 0.75rem / 1.5 var(--font-sans);
  letter-spacing: 0.13em;
  text-transform: uppercase;
  color: var(--faint);
}

/* Otherwise the space after a large "I" is dropped from what is copied or read out. */
.opening { white-space: pre-wrap }

.opening::first-letter {
  initial-letter: 2;
  margin-right: 0.45rem;
  color: var(--silver);
}

.summaries b { font-weight: 600; color: var(--silver) }
.wishes { color: var(--lamp) }
.outcome { font-style: italic; color: var(--silver) }

.leaf section { margin: 0.8rem 0 1rem }
.leaf .hint { margin: 0.3rem 0 0.8rem; font-size: 0.98rem; line-height: 1.4; color: var(--faint) }

#sky:focus-visible, .leaf:focus-visible { outline: 2px solid var(--silver); outline-offset: -3px }
.stage.choosing #sky { cursor: crosshair; touch-action: none }

.choices { display: flex; flex-wrap: wrap; gap: 0.45rem }

.choices button {
  border: 1px solid #3a4570;
  border-radius: 2rem;
  background: none;
  font: 1rem var(--serif);
  color: var(--ink);
}

.choices button:hover:enabled { border-color: var(--silver) }

.choices button[aria-pressed="true"] {
  border-color: var(--silver);
  background: var(--silver);
  color: var(--night);
}

.choices.warm { --silver: var(--rose) }
.choices button:disabled:not([aria-pressed="true"]) { opacity: 0.45 }
.leaf .room { margin: 0.6rem 0 0; font-style: italic }

.glimpse { display: grid; grid-template-columns: 1.2rem 1fr; gap: 0.7rem; margin-top: 0.9rem; animation: appear 0.8s }
.glimpse > svg { width: 1.1rem; height: 1.1rem; margin-top: 0.2rem; color: var(--rose) }
.glimpse h4 { margin: 0; font: italic 1rem / 1.5 var(--serif); color: var(--rose) }
.leaf .glimpse p { margin: 0 0 0.2em; color: #f6e3d2 }
.leaf .why, .leaf .glimpse .why { font-style: italic; color: var(--silver) }

.forecast {
  display: grid;
  place-items: center;
  min-height: 3.4rem;
  margin: 0;
  padding: 0 1rem;
  background: #070b1b;
  font: italic clamp(0.88rem, 1.32vw, 1.1rem) / 1.2 var(--serif);
  text-align: center;
  text-wrap: balance;
  color: var(--silver);
}

/* The longest forecast lies unseen behind the real one, so the picture doesn't move as that changes. */
.forecast::after { content: attr(data-longest); visibility: hidden }
.forecast::after, .forecast span { grid-area: 1 / 1 }

.onward { display: flex; flex-wrap: wrap; align-items: center; gap: 0.6rem 1rem; padding-bottom: 2.4rem }
.onward button { flex: none; padding: 0.65rem 1.2rem; border-radius: 2rem; font: 1.05rem var(--serif) }
.leaf button { max-width: 100%; white-space: normal }

.leaf .ending h3 { display: flex; align-items: center; gap: 0.5rem; margin-bottom: 0.4rem; color: var(--rose) }
.leaf .cause { margin-bottom: 0.4em; font-size: 1rem; line-height: 1.4; color: var(--faint) }
.leaf .ending .why { margin-bottom: 0.4em }
.scene, .luck .home { color: #f6e3d2 }
.leaf .luck h3 { margin-bottom: 0.4rem; color: var(--lamp) }
.ending + .luck, .farewell { padding-top: 1.4rem; border-top: 1px solid var(--rule) }

dialog { background: #121936; color: var(--ink) }
.register { width: min(36rem, 100vw - 1.5rem); max-width: none }
.register header { display: flex; align-items: center; justify-content: space-between }
.register label { font: italic 1.1rem var(--serif) }
.register .entry { min-height: 6.2em; margin: 0; font: 1.05rem / 1.45 var(--serif); color: var(--silver) }
.register [role="tree"] { height: min(24rem, 42dvh); font: 0.95rem var(--font-sans) }

.dial { position: absolute; top: 1rem; right: 1rem; width: clamp(5.5rem, 17%, 9.5rem); overflow: visible; pointer-events: none }
.dial path { fill: none; stroke: rgb(207 224 255 / 0.3) }
.dial .mark { fill: #7783ad }
.dial .mark.passed { fill: var(--silver) }
.dial .moon { transition: rotate 4s ease-in-out; filter: drop-shadow(0 0 7px #e8efff) }
.dial .face { fill: #f7f4e4 }
.dial .sea { fill: #d9d8cc }

.key {
  /* These have to be the picture's colours, and src/picture/colors.tests checks that they are. So
     --held is the ring's own rose, which is a shade deeper than the --rose of the words. */
  --for-light: #c8ff5e;
  --for-dark: #b78cff;
  --unchanged: #ffd98f;
  --changed: #8fe3ff;
  --held: #ffa9b8;

  display: flex;
  flex-wrap: wrap;
  justify-content: center;
  gap: 0 1.1rem;
  margin: 0;
  padding: 0 0.5rem 0.35rem;
  background: #070b1b;
  list-style: none;
  font: clamp(0.8rem, 1.15vw, 0.92rem) / 1.2 var(--serif);
  color: var(--faint);
}

.key li { margin: 0 }
.key li::before { content: ""; display: inline-block; width: 0.55rem; height: 0.55rem; margin-right: 0.4rem; border-radius: 50% }
.key .for-light::before {
  scale: 1.6;
  border-radius: 0;
  background: var(--for-light);
  clip-path: polygon(50% 0, 63% 32%, 98% 35%, 71% 57%, 79% 90%, 50% 73%, 21% 90%, 29% 57%, 2% 35%, 37% 32%);
}

.key .for-dark::before { border-radius: 0; background: var(--for-dark) }
.key .unchanged::before { background: var(--unchanged) }
.key .changed::before { background: var(--changed) }
.key .held::before { outline: 1.5px solid var(--held) }

@media (forced-colors: active) {
  /* The picture is dark in any theme, so its outline stays pale. The rest follow the theme. */
  #sky { forced-color-adjust: none }
  .glimpse > svg { color: inherit }
  .choices button[aria-pressed="true"] { --silver: Highlight; --night: HighlightText; --ring: Highlight }

  /* The marks keep the picture's colours. Those are pale, so each has a patch of night behind it. */
  .key li { position: relative; display: flex; align-items: center }
  .key li::before { z-index: 1; forced-color-adjust: none }
  .key .held::before { outline-width: 2px }

  .key li::after {
    content: "";
    position: absolute;
    inset: 0 auto 0 -0.25rem;
    width: 1.05rem;
    border-radius: 0.2rem;
    background: var(--night);
    forced-color-adjust: none;
  }
}

/* A small window has smaller letters, whatever its layout. 52rem takes in a tablet held upright. */
@media (width <= 52rem) {
  .forecast { min-height: 3.1rem; padding: 0 0.5rem; font-size: 0.88rem; line-height: 1.1 }
  .register .entry { min-height: 7.3em }

  @media (orientation: portrait), (width < 32rem) {
    .leaf { font-size: 1.08rem }
    h1 { margin-bottom: 1.2rem; font-size: 1.7rem }
    h1.small { position: absolute; clip-path: inset(50%) }
    .picture { border-bottom: 1px solid var(--rule) }
  }
}

/* A window has one of four layouts. All the rules above give the spread. Each query below gives one
   of the others in full, and no window matches two of them. The captions are the forecast and key.

   layout     captions            words                  window
   scrolling  beside the picture  after it, on the page  too low for any of the others
   strip      beside the picture  under it               narrow and short
   stacked    under the picture   under it               narrow, or small and upright
   spread     under the picture   beside it              any other

   32rem  Any narrower, and a spread's words would be under 16rem wide.
   20rem  Any lower, and a strip has too few lines of words under it. A spread under 40rem wide has the
          same limit, since its captions wrap too much to fit in 17rem.
   17rem  This is what a wider spread needs: the picture's 160px, and about 100px of captions.
   432px  Half of this, less the forecast, leaves a stacked picture just over its 160px. It's in
          pixels because that limit is. */

/* Scrolling. */
@media (height < 17rem), (width < 40rem) and (height < 20rem) {
  .book { display: block; height: auto }
  .picture { grid-template: var(--captions-beside) }
  .stage { grid-row: 1 / 3; min-height: max(160px, min(45vw, 100dvh - 3rem)) }
  .dial { grid-area: 1 / 1 / 3 / 2; top: 0.3rem; right: 0.3rem; width: 3.5rem }
  .leaf { padding-top: 0.6rem }
}

/* Strip. */
@media (width < 32rem) and (20rem <= height < 432px) {
  .book { grid-template: var(--words-under) }
  .picture { grid-template: var(--captions-beside) }
  .stage { grid-row: 1 / 3 }
  .dial { grid-area: 1 / 1 / 3 / 2; top: 0.3rem; right: 0.3rem; width: 3.5rem }
  .leaf { padding-top: 1.2rem }
}

/* Stacked. With enlarged letters 20rem can be more than 432px, so it has to reach both. */
@media (width < 32rem) and (height >= 432px) and (height >= 20rem),
  (32rem <= width <= 52rem) and (orientation: portrait) {
  .book { grid-template: var(--words-under) }
  .stage { height: calc(min(100vw + 3rem, 50dvh) - 3.1rem - 1px) }
  .dial { top: 0.3rem; right: 0.3rem }
  .leaf { padding-top: 1.2rem }

  /* Here a forecast can't change the stage's height, so the words have the room that it doesn't use. */
  .forecast::after { display: none }
}

@media (prefers-reduced-motion: reduce) {
  .leaf > *, .glimpse { animation: none }
  .dial .moon { transition: none }
}
