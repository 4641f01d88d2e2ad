@import "stet/look";

@palette { color: #ffbe46; gray: warm }

:root {
  --font-heading: "Iowan Old Style", "Palatino Linotype", Palatino, Georgia, serif;
  --amber: #ffbe46;
  --blue: #78c8ff;
  --mint: #6fdcbb;
  --backdrop: #0d1011;
  --hairline: rgb(255 255 255 / 0.1);
}

body {
  background: var(--backdrop);
}

/* The page is as tall as the window. The table and the level's words make do with what's left. */
.game {
  display: grid;
  grid-template:
    "header stage" auto
    "briefing stage" minmax(0, 1fr)
    "console stage" auto
    / 18.5rem minmax(0, 1fr);
  gap: 1.5rem 1rem;
  height: 100dvh;
  padding: 1.5rem 0.5rem 1.5rem 1.75rem;
  background: radial-gradient(ellipse at 62% 45%, #252a29, var(--backdrop) 70%);
}

.game > header {
  grid-area: header;
  display: grid;
  gap: 0.9rem;
}

.masthead {
  display: flex;
  align-items: center;
}

h1 {
  flex: 1;
  margin: 0;
  font-size: 1.45rem;
  font-style: italic;
  font-weight: 500;
  color: #ecd9ae;
}

.levels {
  display: grid;
  grid-template-columns: repeat(7, 1fr);
  gap: 0.4rem;
}

.levels button {
  position: relative;
  display: grid;
  place-content: center;
  min-height: 0;
  aspect-ratio: 1;
  padding: 0;
  border: 1px solid rgb(255 255 255 / 0.16);
  border-radius: 50%;
  color: #cfcac0;
  font-size: 0.85rem;
  font-weight: 600;
}

.levels button:hover {
  border-color: #ecd9ae;
}

.levels button:not(.unsolved) {
  border-color: transparent;
  background: radial-gradient(circle at 35% 30%, #ffe7b0, var(--amber) 55%, #c98714);
  color: #2c1c00;
}

.levels svg {
  position: absolute;
  top: -0.3rem;
  right: -0.3rem;
  fill: #fff;
  stroke: var(--backdrop);
}

.levels button[aria-current] {
  box-shadow: 0 0 0 1.5px var(--backdrop), 0 0 0 3.5px #f3ead6;
}

.table-buttons { display: flex; gap: 0.4rem }
.table-buttons button { flex: auto; white-space: nowrap }

/* The table */

.stage {
  grid-area: stage;
  position: relative;
  margin-block: -1.5rem;
  container-type: size;
  display: grid;
  place-items: center;
}

/* The canvas keeps the room's proportions, which viewport.stet relies on. */
canvas {
  width: min(100cqw, 100cqh * 10 / 7);
  aspect-ratio: 10 / 7;
  cursor: crosshair;
  touch-action: none;
  user-select: none;
}

canvas:focus-visible { outline-offset: -2px }
canvas.can-grip { cursor: grab }
canvas.holding { cursor: grabbing }

/* The level's name and its words */

.briefing {
  grid-area: briefing;
  display: grid;
  grid-template: auto auto minmax(0, 1fr) / minmax(0, 1fr);
  gap: 0.5rem;
}

.rule {
  color: var(--mint);
  font-size: 0.78rem;
  font-weight: 600;
  letter-spacing: 0.04em;
}

.briefing h2 {
  margin: 0;
  overflow-x: clip;
  text-overflow: ellipsis;
  white-space: nowrap;
  font-family: var(--font-heading);
  font-size: 2rem;
  font-weight: 500;
  line-height: 1.1;
}

.story {
  overflow-y: auto;
  color: #cfcac0;
  font-size: 1rem;
  line-height: 1.5;
}

.discovery {
  color: #f3ead6;
  animation: appear 0.8s;
}

.discovery strong {
  color: var(--amber);
}

@keyframes appear {
  from { opacity: 0 }
}

/* The tally and the buttons */

.console {
  grid-area: console;
  display: grid;
  gap: 0.75rem;
  padding: 1rem 1rem 0.5rem;
  border: 1px solid var(--hairline);
  border-radius: 1rem;
  background: rgb(255 255 255 / 0.035);
}

.tally p {
  margin: 0;
}

.tally strong {
  font: 500 1.7rem var(--font-heading);
  font-variant-numeric: lining-nums tabular-nums;
}

/* It has room for two lines, so that nothing jumps while a peg is dragged. */
.misses {
  min-height: 2lh;
  font-size: 0.85rem;
  line-height: 1.3;
}

.balls {
  display: flex;
  gap: 3px;
  margin-bottom: 0.5rem;
}

.ball {
  flex: 0 1 1rem;
  align-self: center;
  aspect-ratio: 1;
  border: 1.5px solid;
  border-radius: 50%;
  opacity: 0.45;
  transition: 0.15s;
}

/* A table of the player's own can have 96. */
.balls:where(:has(:nth-child(25))) { display: grid; grid-template-columns: repeat(48, 1fr); align-content: center; gap: 1px; height: 1rem }

.ball.amber { color: var(--amber) }
.ball.blue { color: var(--blue) }

.ball.scores {
  background: currentColor;
  box-shadow: 0 0 8px -1px;
  opacity: 1;
}

.actions {
  display: flex;
  gap: 0.5rem;
}

.actions button {
  flex: 1;
  min-height: 2.6rem;
  white-space: nowrap;
}

.tools {
  display: flex;
}

.tools button {
  flex: 1;
  flex-direction: column;
  gap: 0.2rem;
  height: auto;
  padding: 0.5rem 0;
  font-size: 0.78rem;
}

.tools .my-win { flex-grow: 1.25; white-space: nowrap }

/* The help */

.help {
  width: min(54rem, 100% - 2rem);
  max-width: none;
}

.help h2 {
  font: 500 1.7rem var(--font-heading);
  outline: none;
}

.help h3 {
  margin: 0.75rem 0 0.4rem;
  color: var(--mint);
}

.help li {
  margin-bottom: 0.3rem;
}

/* The dialog that has the header and the level's words, where the page has no room for them */

.more-button {
  display: none;
  flex-direction: column;
  gap: 0;
  width: 2.75rem;
  height: 2.375rem;
  min-height: 0;
  padding: 0;
  font-size: 0.72rem;
  line-height: 1.2;
}

.more { width: min(24rem, 100% - 1rem); max-width: none; padding: 1rem }
.more .levels button { min-width: 0 }
.more h2 { font: 500 1.2rem var(--font-heading); overflow-wrap: anywhere }

/* My tables */

.my-tables { width: min(30rem, 100% - 1rem); max-width: none }
.my-tables h2 { font: 500 1.7rem var(--font-heading) }
.my-tables li { flex-wrap: nowrap; gap: 0.1rem }
.my-tables .open { flex: 1; display: grid; gap: 0; justify-content: start; min-width: 0; overflow-wrap: anywhere }
.my-tables small svg { display: inline; margin-right: 0.25rem; color: var(--amber); fill: currentColor; vertical-align: -0.15em }
.rename { flex: 1; display: grid; grid-template-columns: minmax(0, 1fr) auto auto; gap: 0.3rem }
.rename small { grid-column: span 3 }

/* Arranging. The panel takes the place of the words, and its size never depends on what's in it, so
   that the table doesn't move when a piece is selected. */

.arranging .story { display: none }
.arranging .briefing { grid-template-rows: auto }

.arranger {
  grid-area: arranger;
  display: grid;
  grid-template: auto auto 1fr / minmax(0, 1fr);
  gap: 0.3rem;
}

.choices { display: flex; flex-wrap: wrap; align-items: end; gap: 0.3rem }
.choices label { width: 3rem }
.choices label:first-child { flex: 1 8rem }
.choices > button { width: 2.5rem; padding: 0; font-size: 0.85rem }
.numbers { display: grid; grid-template-columns: repeat(4, minmax(0, 1fr)); gap: 0.3rem }
.numbers .color { grid-column: span 2 }
.numbers p { grid-column: 1 / -1; align-self: center; margin: 0; font-size: 0.85rem }
.arranger label { gap: 0; min-width: 0; color: #cfcac0; font-size: 0.72rem; line-height: 1rem }
.arranger :is(input, select), .choices > button { height: 2.1rem; min-height: 0; min-width: 0 }

/* A phone zooms in on a field whose text is any smaller. */
.arranger :is(input, select) { width: 100%; padding-block: 0; padding-left: 0.4rem; font-size: 1rem }
.arranger input { padding-right: 0.1rem }
.arranger select { padding-right: 1.2rem; background-position: right 0.6rem center, right 0.3rem center }
.refusal { margin: 0; color: #ff9d90; font-size: 0.8rem; line-height: 1rem }

/* Windows. Everything above is for every window, and is laid out for a large one. Each window then
   takes one of the two blocks below, and those inside it that fit.

   Upright, or square
     at most 3:4              the table is turned
     a phone                  under 50rem tall, or under 30rem wide
       50rem tall or more     the levels still show
       under 50rem tall       the header is under More
   Sideways
     40rem tall or more       a long name has two lines
     under 50rem tall         the header is under More while arranging
       under 40rem tall       the column shrinks
         under 23rem tall     the header is always under More */

/* An upright window has one column. */
@media (aspect-ratio <= 1) {
  .game {
    grid-template:
      "header" auto
      "briefing" auto
      "stage" minmax(0, 1fr)
      "console" auto
      / minmax(0, 1fr);
    gap: 0.4rem;
    padding: 0.4rem 0.6rem 0.6rem;
  }

  .game > header { gap: 0.2rem }
  h1 { font-size: 1.15rem }
  header .levels { grid-template-columns: repeat(14, minmax(0, 2.4rem)); gap: 2px }
  header .levels button { min-width: 0; font-size: 0.72rem }
  header .levels svg { width: 0.8rem; right: -0.15rem }

  .briefing { grid-template: auto auto / minmax(0, 1fr) auto; align-items: baseline; gap: 0.2rem; margin-top: 0.3rem }
  .briefing h2 { order: -1; font-size: 1.2rem }
  .rule { font-size: 0.72rem; letter-spacing: 0 }

  /* These words change when a drag starts, and the table mustn't move under the finger. */
  .story { grid-column: span 2; height: 3lh; font-size: 0.85rem; line-height: 1.3 }

  .stage { margin: 0 -0.6rem }

  .console { grid-template-columns: minmax(0, 1fr) auto; gap: 0 0.5rem; padding: 0.5rem 0.75rem 0.1rem }
  .tally { height: 3.3rem }
  .tally strong { font-size: 1.2rem }
  .misses { font-size: 0.75rem; line-height: 1.15 }
  .balls { display: none }
  .actions { align-items: center }
  .actions svg { display: none }
  .tools { grid-column: span 2 }
  .tools button { padding: 0.3rem 0 }

  .game.arranging {
    grid-template-areas: "header" "briefing" "stage" "arranger" "console";
    grid-template-rows: auto auto minmax(0, 1fr) auto auto;
  }

  .arranger { grid-template-rows: 3.1rem 3.1rem 1rem }
  .numbers { grid-template-columns: repeat(6, minmax(0, 1fr)) 1.5rem 3.5rem; gap: 0.15rem }
  .numbers .color { grid-column: 7 / span 2 }
  .numbers input { padding: 0; text-align: center; appearance: textfield }
  .numbers input::-webkit-inner-spin-button { display: none }
  .refusal { font-size: 0.72rem }

  /* The table is turned to fill it. */
  @media (aspect-ratio <= 3 / 4) {
    canvas { width: min(100cqw, 100cqh * 7 / 10); aspect-ratio: 7 / 10 }
  }

  /* On a phone, the count takes one row and the buttons another. My win is under More. */
  @media (height < 50rem) or (width < 30rem) {
    .console { grid-template-columns: 36% minmax(0, 1fr); gap: 0; padding: 0; border: 0; background: none }
    .tally { grid-column: span 2; display: flex; align-items: center; gap: 0.6rem; height: 1.55rem }
    .tally [role="status"] { flex: none; font-size: 0.8rem; line-height: 1 }
    .tally strong { font-size: 1.1rem; line-height: 1 }
    .misses { min-height: 0; max-height: 100%; overflow-y: auto; font-size: 0.7rem; line-height: 1.05 }
    .actions { gap: 0.2rem }
    .actions button { height: 2.5rem; min-height: 0; padding: 0 0.3rem; font-size: 0.8rem; line-height: 1.1; white-space: normal }
    .tools { grid-column: auto }
    .tools .my-win { display: none }
    .tools button { gap: 0; min-width: 0; height: 2.75rem; padding: 0; font-size: 0.72rem }

    /* A tall phone has room for the levels, but keeps My tables under More. */
    @media (height >= 50rem) {
      header .table-buttons { display: none }
      header .masthead { margin-right: 2.75rem }
      .more-button { grid-area: header; justify-self: end; display: flex }
    }

    /* On any other, the table takes the whole width if it can, and the words get what's left. */
    @media (height < 50rem) {
      .game {
        grid-template:
          "briefing more" minmax(var(--words-height, 2.375rem), 1fr)
          "stage stage" minmax(0, calc(100vw * 10 / 7))
          "console console" auto
          / minmax(0, 1fr) auto;
        gap: 0;
        padding: 0 0.3rem;
      }

      /* A newcomer needs all of the first level's words, which take three lines. */
      .game.first-level { --words-height: 4.5rem }

      .game > header { display: none }
      .more-button { grid-area: more; display: flex }
      .stage { margin: 0 -0.3rem }

      .briefing { grid-template: auto minmax(0, 1fr) / minmax(0, 1fr) auto; gap: 0 0.2rem; margin-top: 0.15rem }
      .briefing h2 { font-size: 0.95rem }
      .briefing p { margin: 0 }
      .rule { font-size: 0.7rem; line-height: 1.1 }

      .story { container-type: size; height: 100%; align-self: start; font-size: 0.8rem; line-height: 1rem }
      .story p { display: -webkit-box; -webkit-box-orient: vertical; overflow: hidden }
      @container (height < 4rem) { .story p { -webkit-line-clamp: 3 } .story p + p { display: none } }
      @container (height < 3rem) { .story p { -webkit-line-clamp: 2 } }
      @container (height < 2rem) { .story p { -webkit-line-clamp: 1 } }

      .game.arranging {
        grid-template-areas: "briefing more" "stage stage" "arranger arranger" "console console";
        grid-template-rows: 2.375rem minmax(0, 1fr) auto auto;
      }
    }
  }
}

/* A sideways window has a column beside the table. */
@media (aspect-ratio > 1) {
  .game.arranging {
    grid-template-areas: "header stage" "briefing stage" "arranger stage" "console stage";
    grid-template-rows: auto auto minmax(0, 1fr) auto;
    row-gap: 0.75rem;
  }

  .arranger { margin: -3px; padding: 3px; overflow-y: auto }
  .refusal { position: sticky; bottom: -3px; align-self: start; background: var(--backdrop) }

  /* A long name can have a second line. */
  @media (height >= 40rem) {
    .game:not(.arranging) .briefing h2 { display: -webkit-box; -webkit-box-orient: vertical; -webkit-line-clamp: 2; overflow: clip; overflow-wrap: anywhere; white-space: normal }
  }

  /* The panel for arranging needs the header's room. */
  @media (height < 50rem) {
    .game.arranging { row-gap: 0.25rem }
    .game.arranging > header { display: none }
    .arranging .more-button { grid-area: briefing; justify-self: end; display: flex }
    .arranging .briefing h2 { margin-right: 2.75rem }
    .arranging .actions button { height: 2.1rem; min-height: 0; padding-block: 0 }

    /* On a phone, or in a low window, the column shrinks to give the table the whole height. */
    @media (height < 40rem) {
      .game {
        grid-template-columns: clamp(13rem, 100vw - 100dvh * 10 / 7 - 0.6rem, 18.5rem) minmax(0, 1fr);
        gap: 0.4rem 0;
        padding: 0.3rem 0 0.3rem 0.6rem;
      }

      .game > header { gap: 0 }
      h1 { font-size: 1rem }
      header .levels { grid-template-columns: repeat(7, minmax(0, 2rem)); justify-content: space-between; gap: 0.2rem }
      header .levels button { min-width: 0 }
      header .table-buttons { display: none }
      .more-button { grid-area: briefing; justify-self: end; display: flex }
      .stage { margin-block: -0.3rem }

      .briefing { gap: 0.1rem }
      .briefing h2 { margin-right: 2.75rem; font-size: 1.2rem }
      .briefing p { margin: 0 }
      .rule { justify-self: start; font-size: 0.72rem; letter-spacing: 0 }
      .story { font-size: 0.85rem; line-height: 1.3 }

      .console { gap: 0; padding: 0.3rem 0.4rem 0 }
      .tally strong { font-size: 1.2rem }
      .misses { font-size: 0.75rem }
      .balls, .actions svg { display: none }
      .tools button { gap: 0; min-width: 0; height: 2.75rem; padding: 0 }

      /* A narrow column leaves My win under More. */
      .tools { container-type: inline-size }
      @container (width < 16rem) { .tools .my-win { display: none } }

      /* There's no room for the header at all. */
      @media (height < 23rem) {
        .game > header { display: none }
      }
    }
  }
}
