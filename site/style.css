@import "stet/look";

@palette { color: #f0bd55; gray: cool }

:root {
  --font-heading: "Iowan Old Style", "Palatino Linotype", Palatino, Georgia, "Liberation Serif", serif;
  --night: #070a15;
  --cream: #f8e3b0;
  --line: #262e47;
  color-scheme: dark;
}

body {
  background: radial-gradient(90rem 50rem at 25% 40%, #111830, var(--night) 70%) var(--night);
  min-height: 100dvh;
  overflow-x: clip;
}

/* The two views are as large as they can be while they and their controls fit in the window. */
main {
  --gutter: clamp(1rem, 3vw, 2.5rem);
  --gap: 0.4rem;

  /* This is the height of the masthead, and of the tools, the hint, the nudges and the readings. */
  --controls: 20.5rem;
  --view: clamp(min(28rem, 100dvh - 5rem), 100dvh - var(--controls), 52rem);
  background: none;
  box-sizing: content-box;
  max-width: calc(2 * var(--view) + var(--gutter));
  margin-inline: auto;
  padding: 1.1rem 1rem 2rem;
}

.segmented {
  background: #171e35;

  [aria-pressed="true"] { background: #303a5c; color: var(--cream) }
}

.masthead {
  display: flex;
  align-items: center;
  flex-wrap: wrap;
  justify-content: space-between;
  gap: 0.25rem 1rem;
  margin-bottom: 0.9rem;

  h1 { margin: 0; font-size: clamp(1.2rem, 3.4vw, 2rem); font-weight: 500; color: var(--cream) }
  p { margin: 0; color: var(--muted-foreground) }
}

.options {
  display: flex;
  flex-wrap: wrap;
  align-items: center;
  justify-content: center;
  gap: 0.25rem 0;

  .segmented { margin-inline-end: 0.4rem }
  .ghost { padding-inline: 0.55rem }
  .ghost[aria-pressed="true"] { color: var(--primary); background: none }
}

.stage {
  display: grid;
  grid-template: "mirror sky" "toolbar sky-options" "toolbar gauges" 1fr / minmax(0, 1fr) minmax(0, 1fr);
  gap: var(--gap) var(--gutter);
}

main:is(.tuning, .challenge) .stage {
  grid-template-areas: "mirror sky" "toolbar sky-options" "toolbar gauges" "nudges gauges" "readings progress";
  grid-template-rows: auto auto auto 1fr auto;

  .sky { scroll-margin-top: 0.4rem }
}

.mirror, .sky {
  position: relative;
  aspect-ratio: 1;

  canvas { display: block; width: 100%; height: 100% }
}

.mirror {
  grid-area: mirror;
  touch-action: none;
  user-select: none;
  -webkit-user-select: none;

  canvas { border-radius: 50% }
  &.can-shake canvas { cursor: grab }
}

.segment {
  position: absolute;
  min-width: 0;
  min-height: 0;
  padding: 0;
  translate: -50% -50%;
  clip-path: polygon(25% 0, 75% 0, 100% 50%, 75% 100%, 25% 100%, 0 50%);
  background: none;
  outline: none;
  cursor: pointer;
  -webkit-tap-highlight-color: transparent;

  /* The hexagon would clip an outline, so the focus ring is drawn inside it. */
  &:focus-visible::after {
    content: "";
    position: absolute;
    inset: 9% 14.5%;
    border: 3px solid white;
    border-radius: 50%;
    box-shadow: 0 0 0 2px var(--night), inset 0 0 0 2px var(--night);
  }
}

.sky {
  grid-area: sky;
  overflow: hidden;
  border-radius: 1.1rem;
  box-shadow: 0 0 0 1px var(--line);
}

.marker {
  position: absolute;
  display: grid;
  place-items: center;
  aspect-ratio: 1;
  translate: -50% -50%;
  border-radius: 50%;
  font-size: 0.72rem;
  font-weight: 700;
  color: #2b1703;
  text-shadow: 0 0 3px #ffd98f;
  pointer-events: none;

  &.in-hand { outline: 1px solid rgb(255 255 255 / 0.7) }
}

.spot-ring, .spot-arrow {
  position: absolute;
  aspect-ratio: 1;
  translate: -50% -50%;
  pointer-events: none;
}

.spot-ring { border-radius: 50%; outline: 2px dashed white }

.spot-arrow {
  width: 9%;
  background: white;
  clip-path: polygon(0 38%, 45% 38%, 45% 10%, 100% 50%, 45% 90%, 45% 62%, 0 62%);
}

/* A spot can be parked anywhere in the picture, so these stay outside it. */
.sky-options {
  grid-area: sky-options;
  container-type: inline-size;
  display: flex;
  flex-wrap: wrap;
  justify-content: center;
  gap: 0.2rem;

  button { padding-inline: 0.5rem; color: #b9c2de }
  [aria-pressed="true"] { color: var(--primary); background: rgb(38 46 71 / 0.8) }

  .undo { margin-inline-start: 0.5rem; color: var(--foreground); touch-action: manipulation }
  .undo:not(:hover, :active) { background: #222b49 }
}

/* This makes room for Undo in the same row. */
@container (max-width: 21rem) {
  .sky-options .ghost { padding-inline: 0.3rem }
  .sky-options .ghost svg { display: none }
}

.toolbar {
  grid-area: toolbar;
  display: flex;
  flex-wrap: wrap;
  align-content: start;
  justify-content: center;
  gap: 0.5rem 0.4rem;

  button:not(.link) { padding-inline: 0.45rem }
}

.hint {
  flex-basis: 100%;
  margin: 0;
  text-align: center;
  color: var(--muted-foreground);

  .link { margin-inline-start: 0.7rem }
}

.nudges {
  grid-area: nudges;
  display: flex;
  flex-wrap: wrap;
  place-content: start center;
  align-items: center;
  gap: 0.25rem;

  /* Quick taps on one button would otherwise zoom the page. */
  button { padding-inline: 0.5rem; touch-action: manipulation }
  > button:not(:hover, :active) { background: #222b49 }
}

.readings {
  grid-area: readings;
  display: grid;
  grid-template-columns: 6rem minmax(0, 1fr);
  gap: 0.25rem 0.75rem;
  font-size: 0.9rem;
  font-variant-numeric: tabular-nums;
  line-height: 1.25;
  white-space: nowrap;

  h2 { font: 400 0.72rem/1.25 var(--font-sans); letter-spacing: normal }
  h2, dt { color: var(--muted-foreground) }
  h2, p, dl, dd { margin: 0 }
  strong { color: var(--cream) }
  dl { display: grid; grid-template-columns: repeat(auto-fill, minmax(3.3rem, 1fr)); gap: 0 0.25rem }
}

/* These are the cards. */
.progress, .experiments > * {
  border: 1px solid var(--line);
  border-radius: 0.7rem;
  background: rgb(24 31 56 / 0.55);
}

.progress {
  grid-area: progress;
  align-self: start;
  display: grid;
  grid-template-columns: minmax(0, 1fr) auto auto;
  align-items: baseline;
  padding: 0.3rem 0.6rem 0.4rem;
  font-size: 0.9rem;
  line-height: 1.25;

  [role="status"] { grid-area: 1 / 1 / 3 / -1; display: grid; grid-template: subgrid / subgrid; align-items: baseline }
  h2 { margin: 0; font: 500 1.15rem var(--font-heading); color: var(--cream) }
  p { grid-area: 2 / 1 / 3 / -1; margin: 0 }
  .moves { grid-area: 1 / 2; margin-inline-end: 0.7rem; color: var(--muted-foreground) }
  .link { grid-area: 1 / 3 }

  &.won { border-color: var(--primary); background: rgb(240 189 85 / 0.16) }
  &.won h2 { font-size: 1.6rem; color: var(--primary); text-shadow: 0 0 1rem var(--primary) }
}

.stage:has(.won) .sky { box-shadow: 0 0 0 1px var(--primary), 0 0 1.2rem rgb(240 189 85 / 0.45) }

@media (prefers-reduced-motion: no-preference) {
  .stage:has(.won) :is(.sky, .won) { animation: flare 1.1s ease-in-out 3 }
}

@keyframes flare {
  50% { box-shadow: 0 0 0 2px var(--cream), 0 0 2.5rem 0.3rem var(--primary) }
}

.gauges {
  grid-area: gauges;
  display: grid;
  gap: 0.5rem;
  align-content: start;

  dl { display: grid; grid-template-columns: repeat(4, 1fr); gap: 0.9rem; margin: 0 }
}

.gauge {
  padding-bottom: 0.2rem;
  background: linear-gradient(90deg, var(--primary) var(--filled), var(--line) 0) bottom / 100% 2px no-repeat;
  line-height: 1.2;
  white-space: nowrap;

  dt { font-size: 0.72rem; color: var(--muted-foreground) }
  dd { margin: 0; font-size: 0.95rem; font-variant-numeric: tabular-nums }
}

.experiments {
  display: flex;
  flex-wrap: wrap;
  gap: 0.75rem;
  margin-top: 1rem;

  > * {
    flex: 1 1 9.5rem;
    display: grid;
    align-content: start;
    gap: 0.1rem;
    padding: 0.6rem 0.8rem;
    text-align: start;
    white-space: normal;
    transition: border-color 150ms;
  }

  > button:hover { border-color: var(--primary) }

  strong { font: 500 1.05rem var(--font-heading); color: var(--cream) }
  small { line-height: 1.3; color: var(--muted-foreground) }
}

.offer div {
  display: flex;
  gap: 0.3rem;
  margin-top: 0.2rem;

  button { flex: 1; border: 1px solid var(--primary); color: var(--primary); background: none }
}

.about {
  width: min(42rem, 100% - 2rem);
  max-width: none;
  border: 1px solid var(--line);
  background: #11172b;

  h2 { font: 500 1.6rem var(--font-heading); color: var(--cream); outline: none }
  p { color: var(--foreground) }
  dl { display: grid; grid-template-columns: repeat(auto-fit, minmax(14rem, 1fr)); column-gap: 2rem }
  strong { color: var(--cream) }
}

/* A touch screen's buttons are taller and wider. The line under the title shrinks until the two are
   no taller than the buttons beside them, and wraps before it would push those onto another row.
   It can't just be hidden in a challenge, since Undo would move as one comes and goes. */
@media (pointer: coarse) {
  .masthead hgroup { flex: auto }
  .masthead p { contain: inline-size; margin-bottom: -0.4rem; font-size: 0.75rem; line-height: 1 }
}

/* In an upright window the star goes above the mirror, where a hand doesn't hide it. app.stet gives
   main the class of one of three arrangements.

   .full            .tuning                 .challenge
   By default       With Tune               In a challenge, with another tool

   title            title                   title
   star             star      readings      star
   toggles Undo     toggles   Undo          toggles
   mirror           mirror    nudges        mirror    Undo
   tools            any challenge           challenge
   gauges           gauges                  gauges
                    tools                   tools */
@media (max-width: 36rem), (orientation: portrait) {
  /* This is .full, and the other two start from it. */
  main {
    /* This is the height of the title, the star's buttons and the tools. */
    --full-controls: 10rem;
    --full-view: min(100vw - 1.5rem, 40rem, max(16rem, (100dvh - var(--full-controls)) / 2));
    --view: var(--full-view);
    display: flex;
    flex-direction: column;
    gap: var(--gap);
    max-width: 40rem;
    padding: 0.5rem 0.75rem 2rem;
  }

  .masthead, .stage { display: contents }
  .masthead hgroup { text-align: center }
  .masthead p { display: none }

  .sky, .sky-options, .mirror { width: min(100%, var(--view)); margin-inline: auto }
  .sky-options > :first-child, .sky-options .undo { margin-inline-start: auto }
  .mirror, .toolbar, .gauges, .experiments { order: 1 }
  .options { order: 2; margin-top: 0.75rem }

  .gauges { margin-top: 0.5rem }

  /* The sentence may take two lines, and shouldn't move the buttons below it when it does. */
  .gauges .hint { min-height: 2lh }
  .experiments { margin-top: 0 }

  /* These two share a grid, in which the views shrink and have a column beside them. The challenge
     comes below that, so that its changing words never move a nudge from under a finger. */
  main:is(.tuning, .challenge) {
    /* This is the height of the title, the star's buttons, the challenge, the gauges and the tools. */
    --controls: 17.5rem;
    --side: clamp(7rem, 28vw, 9rem);
    --view: min(100vw - 1.5rem - var(--side), 30rem, max(11rem, (100dvh - var(--controls)) / 2));
    --tight-gap: 0.3rem;
    display: grid;
    grid-template-columns: 1fr var(--view) calc(var(--side) + 0.5rem) 1fr;
    grid-template-areas: "title title title title" ". sky readings ." ". sky-options sky-options ." ". mirror nudges .";
    gap: var(--tight-gap) 0;
    padding-inline: 0.5rem;

    hgroup { grid-area: title }
    .progress, .toolbar, .gauges > *, .experiments, .options { grid-area: auto / 1 / auto / -1 }
    .progress { font-size: clamp(0.78rem, 3.6vw, 0.9rem) }
    .gauges { display: contents }
    .gauges .hint { order: 1 }

    .sky-options { width: 100%; gap: 0; flex-wrap: nowrap }
    .sky-options .ghost svg { display: none }
  }

  /* The column has the readings, Undo and the nudges. */
  main.tuning {
    .readings, .undo, .nudges { width: var(--side) }
    .readings, .nudges { align-self: center; margin-inline-start: 0.5rem }

    .readings, .readings dl { grid-template-columns: 1fr }
    .readings dl div { display: flex; justify-content: space-between; max-width: 6rem }

    /* This is room for six edges, so that the tilt stays put when a segment has fewer. */
    .readings dl { height: 6lh; align-content: start }

    .nudges { display: grid; grid-template-columns: 1fr 1fr }
    .nudges .segmented { grid-column: 1 / -1 }
    .nudges button { flex: auto; min-width: 0; min-height: 2.4rem; padding-inline: 0 }
  }

  /* Undo can bring a challenge or take one away, and mustn't move from under a finger as it does.
     So it stays where .full has it, and a blank keeps the toggles under the star. */
  main.challenge .sky-options {
    position: relative;

    &::after { content: ""; width: var(--side); margin-inline-start: auto }

    /* Its row has risen by all that the star and the gap on each side of the star have shrunk. */
    .undo {
      position: absolute;
      top: calc(var(--full-view) - var(--view) + 2 * (var(--gap) - var(--tight-gap)));
      inset-inline-end: calc(50% - var(--full-view) / 2);
    }
  }
}

/* On a phone that's on its side, the views come before everything else. */
@media (orientation: landscape) and (max-height: 32rem) {
  main { display: flex; flex-direction: column; gap: var(--gap); padding-top: 0.4rem }

  .masthead { display: contents }
  .masthead h1 { font-size: 1.2rem }
  .masthead p { display: none }
  .options { order: 1; margin-top: 0.75rem }
}

/* As room runs out, these keep Shake beside the tools. First its last two words go, then the tools'
   icons, and then its own. */
@media (pointer: coarse), (max-width: 30rem), (orientation: landscape) and (max-height: 32rem) {
  .if-room { display: none }
}

@media (max-width: 30rem), (orientation: landscape) and (max-height: 32rem) {
  .toolbar .segmented svg { display: none }
}

@media (max-width: 22rem) {
  .toolbar svg { display: none }
}
