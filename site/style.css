@import "stet/look";

@palette { color: #f0a93c; gray: warm }

:root {
  --night: #0e1611;
  --dusk: #18231b;
  --cream: #f8efdc;
  --faint: #b9c4ad;
  --font-size: 15px;
  --font-heading: "Iowan Old Style", "Palatino Linotype", Palatino, Georgia, serif;
  color-scheme: dark;
  background: var(--night);
}

body { background: none }

.page {
  --muted-foreground: var(--faint);
  --border: #ffffff22;
  --accent: #ffffff14;
  display: grid;
  grid-template: "trunk header" auto "trunk main" minmax(0, 1fr) / minmax(0, 1fr) minmax(0, 2fr);
  height: 100dvh;
  color: var(--cream);
  background: var(--night);
  isolation: isolate;
  position: relative;
}

/* Behind everything is a misty wood, which darkens when the puzzle is solved. */
.page::before {
  content: "";
  position: absolute;
  inset: 0;
  z-index: -1;
  background:
    linear-gradient(90deg, transparent 20%, var(--night) 42%),
    linear-gradient(transparent 62%, var(--night) 92%),
    linear-gradient(91deg, transparent 2%, #14261b 2.3% 4.4%, transparent 4.8% 28%, #14261b 28.4% 31%, transparent 31.4%),
    linear-gradient(88.5deg, transparent 6.6%, #1d3826aa 7% 7.8%, transparent 8.2% 24.6%, #1d3826aa 25% 26%, transparent 26.4%),
    radial-gradient(ellipse 48% 95% at 10% 12%, #9db56e, #41643f 45%, #16291d);
  transition: opacity 2s;
}

.page.solved::before { opacity: 0.3 }

.trunk { grid-area: trunk; width: 100%; height: 100%; min-height: 0; cursor: grab; touch-action: pan-y }
.trunk:focus-visible { outline-offset: -4px; border-radius: 0.5rem }

.page > header {
  grid-area: header;
  display: flex;
  align-items: center;
  justify-content: space-between;
  padding: 1rem 2rem 0.25rem;
}

.guides { display: flex; flex: none }

h1 { margin: 0; font-size: 2rem; font-weight: 600; color: #ffd28a }
h1 small { font-size: 1em; font-style: italic; font-weight: 400; color: var(--cream) }

main, .puzzle { display: flex; flex-direction: column; flex: 1; min-height: 0 }
main { grid-area: main; padding: 0 2rem 1rem }
.puzzle { padding: 0 }

[role="tablist"] { flex: none; gap: 0; margin: 0 }
[role="tab"] { flex: 1; flex-direction: column; gap: 0; height: auto; padding: 0.4rem 0.1rem; line-height: 1.3 }
[role="tab"] small { font-size: 0.75rem; font-weight: 400 }

/* The counts of solved trees only show where all five would fit. */
[role="tablist"] { container-type: inline-size }
@container (width <= 37rem) { [role="tab"] .wide-only { display: none } }

.heading { display: flex; align-items: center; justify-content: center; gap: 0.5rem; padding-top: 0.6rem }

.heading h2 {
  display: flex;
  align-items: center;
  justify-content: center;
  gap: 0.6rem;
  min-width: 11rem;
  margin: 0;
  font: 600 1.25rem var(--font-heading);
}

.heading > button, .heading .badge { flex: none }
.heading .badge { font-family: var(--font-sans) }

.advice { max-width: 36rem; margin: 0.5rem auto 0; font-size: 1.1rem; text-align: center; text-wrap: balance }

/* The bark is as large as this box allows, up to a size at which its cells are still pleasant. */
.table { container-type: size; flex: 1; display: grid; place-items: center; position: relative }

.bark {
  --cell: min(100cqw / var(--across), 100cqh / var(--down), 6.5rem);
  width: calc(var(--cell) * var(--across));
  height: calc(var(--cell) * var(--down));
  touch-action: none;
  user-select: none;
  -webkit-tap-highlight-color: transparent;
}

.bark.over-shelf { cursor: ew-resize }

.growing { display: flex; align-items: center; gap: 0.6rem; color: var(--faint) }

/* Its size is fixed, so that the bark doesn't move under the pointer when its words change. At each
   width, it has room for the longest hint. */
.message { display: flex; flex: none; align-items: center; justify-content: center; gap: 1rem; height: 3.75rem }
.message p { margin: 0; color: var(--faint); text-align: center; text-wrap: balance }
.message .triumph { font: italic 1.35rem var(--font-heading); color: #d7ffaa }
.message .hint { color: #ffc2f0 }
.message button { flex: none }

.bark:focus-visible { outline-offset: 0; border-radius: 0.5rem }

.toolbar { display: flex; flex: none; justify-content: center; gap: 0.4rem }
.tool { min-width: 5.75rem; min-height: 44px }

.guide > header { display: flex; align-items: center; justify-content: space-between }
.guide > header h2 { margin: 0 }

.help { width: 36rem; color: var(--cream); background: var(--dusk) }
.help h2 { font: 600 1.5rem var(--font-heading) }
.help li + li { margin-top: 0.4rem }
.help strong { color: #ffd28a }
.help :is(.met, .over) { padding: 0.05em 0.45em; border-radius: 1em; color: white }
.help .met { background: #2c6e3f }
.help .over { background: #c4302b }

/* The field book is ink on paper. */
.book {
  --ink: #2e2416;
  --rust: #9a4310;
  --foreground: var(--ink);
  --muted-foreground: #6a5b42;
  --border: #2e241630;
  --accent: #2e241612;
  --ring: var(--rust);

  /* Its top is fixed, so that the tabs stay under the pointer when a page is short. */
  --top: clamp(0.5rem, 50dvh - 22rem, 8rem);
  width: 54rem;
  max-width: calc(100vw - 1rem);
  max-height: calc(100dvh - var(--top) - 0.5rem);
  margin-top: var(--top);
  padding: 1rem clamp(0.6rem, 3vw, 2rem) 1.5rem;
  border: 0;
  border-left: clamp(0.35rem, 1.5vw, 0.9rem) solid #6b3a1c;
  border-radius: 0.3rem 0.9rem 0.9rem 0.3rem;
  color: var(--ink);
  background: linear-gradient(90deg, #6b3a1c30, transparent 1.4rem), #f6ecd4;
}

.book > *, .book > header > button { margin: 0 }
.book :is(h3, p, ul) { margin: 0 }
.book > header h2 { font: 600 1.75rem var(--font-heading) }
.book h3 { font: 600 1.15rem var(--font-heading) }
.book h3 small { font-size: 1em; font-style: italic; font-weight: 400 }
.book ul { padding: 0; list-style: none }
.book li { display: grid; margin: 0 }
.book :is(input, select) { background-color: #fffaee }
.book [role="tab"] { flex: auto; min-width: 0; min-height: 44px; font-size: clamp(0.8rem, 3.6vw, 1rem) }
.book [role="tabpanel"] { display: grid; grid-template-columns: minmax(0, 1fr); gap: 0.7rem; padding: 0.8rem 0 0 }

.book .today {
  display: grid;
  grid-template-columns: 1fr auto 1fr;
  align-items: center;
  gap: 0.5rem 1rem;
  margin: 0.5rem 0 0.3rem;
  padding: 0.6rem 1rem;
  border: 1px solid #b9852c80;
  border-radius: 0.6rem;
  background: linear-gradient(100deg, #f3cf85, #f7e2b0);
}

.today hgroup p { margin: 0; font-size: 0.85rem; color: #5c4a2c }
.book .today .entry { min-height: 3.4rem; padding: 0.2rem 1.5rem; font-size: 0.8rem }
.book .today .is-new { border-color: #6b3a1c; color: var(--ink); background: #fffaee }
.run { display: flex; align-items: center; justify-self: end; gap: 0.4rem; color: #5c4a2c }
.run.is-going { font-weight: 600; color: #1c4a29 }

@media (width < 41.25rem) {
  .book .today { grid-template-columns: minmax(0, 1fr); padding: 0.6rem }
  .today hgroup { display: flex; flex-flow: row wrap; align-items: baseline; justify-content: space-between; gap: 0 0.5rem }
  .run { justify-self: center }
}

.caption, .finder { display: flex; flex-wrap: wrap; align-items: center; justify-content: space-between; gap: 0.4rem 1rem }
.counts { color: var(--muted-foreground) }
.pager { display: flex; align-items: center; gap: 0.2rem }
.pager select { width: 9.5rem }
.pager [aria-disabled="true"] { opacity: 0.35 }
.number-box { display: flex; flex-flow: row nowrap; align-items: center; gap: 0.4rem; margin: 0 }
.number-box label { font-weight: 400; white-space: nowrap }
.number-box input { width: 5.5rem }
.number-box button { margin: 0; color: #fffaee; background: #6b3a1c }
#refusal { flex-basis: 100%; font-weight: 600; text-align: end; color: #a3211c }
#refusal:empty { margin-top: -0.4rem }

@media (width < 33rem) {
  .finder > *, .finder :is(select, input) { flex-grow: 1 }
}

.begun { display: grid; grid-template-columns: repeat(auto-fill, minmax(min(100%, 21rem), 1fr)); gap: 0.3rem 1rem }
.trees { display: grid; grid-template-columns: repeat(10, minmax(0, 1fr)); gap: 0.3rem }
@media (width < 46rem) { .trees { grid-template-columns: repeat(5, minmax(0, 1fr)) } }

.book .entry {
  display: flex;
  flex-direction: column;
  align-items: center;
  justify-content: center;
  gap: 0;
  min-height: 4rem;
  padding: 0.2rem 0;
  border: 1px solid var(--border);
  border-radius: 0.45rem;
  font-size: 0.72rem;
  line-height: 1.25;
  color: var(--muted-foreground);
}

.book .begun .entry { flex-direction: row; gap: 0.6rem; min-height: 44px; padding: 0.2rem 0.7rem; font-size: 0.8rem }
.book .begun li { grid-template-columns: minmax(0, 1fr) auto; gap: 0.2rem }
.book .forget { min-width: 44px; min-height: 44px; height: auto; margin: 0; padding: 0 0.6rem; font-size: 0.85rem; color: #7a330a }
.begun strong { flex: 1; text-align: start }
.entry strong { font: 600 1.15rem / 1.2 var(--font-heading) }
.entry .state { display: flex; align-items: center; gap: 0.2em }
.entry svg { flex: none; width: 1em; height: 1em }
.book .is-begun { border: 1px dashed var(--rust); color: #7a330a; background: #fffaee }
.book .is-solved { border-color: #2c6e3f; color: #1c4a29; background: #d5e4b8 }
.book .is-unaided { border-color: #1c4a29; color: #ffe9a8; background: #27593a }
@media (width < 25rem) { .trees svg { display: none } }
.is-unaided svg { fill: currentColor }
.book .entry:hover { box-shadow: 0 2px 6px #2e241650 }
.book .entry[aria-current="true"] { box-shadow: 0 0 0 2px var(--ink) }
.book .entry:focus-visible { outline: 3px solid var(--rust); outline-offset: 1px }

.question h2 { font: 600 1.5rem var(--font-heading) }

.starting-over { color: var(--cream); background: var(--dusk) }
.starting-over button { flex: auto }

/* This question opens over the book, so it's ink on paper too. */
.forgetting { color: var(--ink); background: #fffaee }
.forgetting h2 { margin: 0 0 0.5rem }
.forgetting button { flex: none; min-height: 44px }

/* The answers keep to one side of the Forget buttons, so that neither opens under a finger however
   the list is scrolled. In a narrow window those are at the right, and in a wide one they may be
   just left of the middle too. */
.forgetting footer { flex-flow: row nowrap; justify-content: end }
@media (width <= 44rem) { .forgetting footer { justify-content: start } }

/* A mouse in a large window gets slimmer tools, whose clear edges still take a press. */
@media (width > 75rem) and (height >= 50rem) and (not (pointer: coarse)) {
  .toolbar .tool {
    margin-block: -6px;
    border-block: 6px solid transparent;
    border-radius: var(--radius) / calc(var(--radius) + 6px);
    background-clip: padding-box;
  }
}

@media (width <= 75rem) {
  .message { height: 5.25rem; line-height: 1.2 }
}

@media (width <= 66rem), (height < 38rem) {
  .toolbar { gap: 0.2rem }
  .tool { flex: 1; flex-direction: column; gap: 0.1rem; min-width: 0; height: auto; padding: 0.35rem 0; font-size: 0.72rem }
  .guides > button { flex-direction: column; gap: 0.1rem; height: auto; padding: 0.3rem 0.4rem; font-size: 0.72rem }

  /* A long title may take two lines once it has its badge, and that mustn't move the bark. */
  .heading { flex: none; gap: 0; height: 2.75rem; padding-top: 0 }
  .heading h2 { font-size: clamp(1rem, 4.5vw, 1.25rem); line-height: 1.05; text-align: center }
}

/* In an upright window, the trunk turns beside the title, and the puzzle has the whole width. */
@media (width < 41.25rem), (height >= 38rem) and ((width <= 44rem) or (aspect-ratio <= 1)) {
  .page {
    grid-template: "header trunk" clamp(7.5rem, 100dvh - 39rem, 26dvh) "main main" 1fr / minmax(0, 1fr) minmax(0, 1fr);
    min-height: 34rem;
  }

  .page::before {
    bottom: 62%;
    background:
      linear-gradient(transparent 25%, var(--night) 70%),
      linear-gradient(91deg, transparent 53%, #14261b 53.5% 56%, transparent 56.5% 93%, #14261b 93.5% 97%, transparent 97.5%),
      radial-gradient(ellipse 75% 100% at 72% 0, #9db56e, #41643f 45%, var(--night));
  }

  .page > header { flex-direction: column; align-items: start; justify-content: center; gap: 0.3rem; padding: 0 0 0 1rem }
  .guides { margin-left: -0.4rem }
  h1 { font-size: clamp(2rem, min(7vw, 5.5dvh), 3.5rem); line-height: 1.05 }
  h1 small { display: block; font-size: 0.6em }
  main { padding: 0 0.4rem 0.6rem }
  .advice { font-size: 1rem }

  /* Rows are taller than columns are wide, if that gives a finger more to aim at. */
  .bark { height: min(100cqh, max(var(--cell), min(var(--cell) * 1.3, 2.8rem)) * var(--down)) }

  .message { gap: 0.5rem; padding: 0 0.5rem; font-size: 0.875rem }
  .message .triumph { font-size: 1.1rem }

  /* If it's short too, the title, the rules and the trunk share one strip. */
  @media (height < 41rem) {
    .page { grid-template: "header trunk" 4rem "main main" 1fr / minmax(0, 1fr) 5.5rem }
    .page > header { flex-direction: row; align-items: center; justify-content: space-between; gap: 0 }
    h1 { font-size: 1.6rem }

    .page::before {
      bottom: calc(100% - 7rem);
      background: radial-gradient(ellipse 45% 100% at 88% 0, #9db56e, #41643f 45%, var(--night));
    }
  }
}

/* In a short window on its side, the message and the tools stand beside the bark. */
@media (width >= 41.25rem) and (height < 38rem) {
  .page {
    grid-template: "header main" auto "trunk main" minmax(0, 1fr) / max(7rem, 40vw - 15rem) minmax(0, 1fr);
    min-height: 22rem;
  }

  .page::before {
    right: auto;
    width: max(11rem, 48vw - 15rem);
    background: radial-gradient(ellipse 100% 75% at 0 35%, #7b965a, #35553a 45%, var(--night));
  }

  .page > header { flex-direction: column; padding: 0.5rem 0 0 }
  .guides { flex-direction: column }
  .guides > button { flex-direction: row; justify-content: start; gap: 0.3rem; padding: 0.3rem; font-size: 0.8rem }
  h1 { font-size: 1.4rem; line-height: 1.05; text-align: center }
  h1 small { display: block; font-size: 0.6em }
  .trunk { mask-image: linear-gradient(transparent, black 1rem) }
  main { padding: 0 0.4rem 0.4rem 0 }

  .puzzle {
    display: grid;
    grid-template:
      "heading heading" auto
      "advice message" auto
      "table message" minmax(0, 1fr)
      "table toolbar" auto
      / minmax(0, 1fr) clamp(12.75rem, 26vw, 19rem);
    column-gap: 0.4rem;
  }

  .heading { grid-area: heading }
  .advice { grid-area: advice; margin-top: 0; font-size: 0.875rem; line-height: 1.25 }
  .table { grid-area: table }
  .message { grid-area: message; flex-direction: column; gap: 0.25rem; height: auto; contain: size; font-size: clamp(0.875rem, 1.7vw, 1rem) }
  .message .triumph { font-size: 1.1rem }
  .toolbar { grid-area: toolbar; display: grid; grid: auto auto / auto-flow minmax(0, 1fr) }
}
