@import "stet/look";

@palette { color: #0b6b78; gray: warm }

:root {
  --font-sans: ui-rounded, "SF Pro Rounded", "Trebuchet MS", system-ui, sans-serif;
  --font-heading: "Iowan Old Style", "Palatino Linotype", Palatino, Georgia, serif;
  --radius: 12px;
  --deep: #0c2f3a;
  --paper: #fbf5e6;
  --line: #e2d6b8;
  --gold: #ffd054;
  --gold-ink: #4a2a05;
}

/* The size of the page matters only under "Layouts", near the end. */

body { margin: 0; background: var(--paper) }
h2 { font-family: var(--font-heading) }

.app { display: grid; grid-template: auto minmax(0, 1fr) / minmax(0, 1fr); height: 100dvh }

/* The header */

.app > header {
  display: flex;
  align-items: center;
  gap: 0.25rem;
  padding: 0.5rem 1rem;
  background: var(--deep);
  color: var(--paper);
}

.app > header h1 { margin: 0 auto 0 0; color: inherit; font-size: 1.4rem; font-style: italic }
.app > header button { background: none; color: inherit }
.app > header button:hover { background: rgb(255 255 255 / 0.14) }

/* The pool */

.stage { position: relative; background: #2aa3a6 }
.stage canvas { position: absolute; inset: 0; width: 100%; height: 100% }
#rocks { pointer-events: none }
#pool { touch-action: none }
#pool.over { cursor: grab }
#pool.cutting { cursor: crosshair }
#pool.dragging { cursor: grabbing }

/* The panel */

.panel { display: flex; flex-direction: column; gap: 0.75rem; background: var(--paper) }
.column p, .panel h2, .panel h3 { margin: 0 }

.species-red { --skin: #c73a27 }
.species-purple { --skin: #8148cc }
.species-blue { --skin: #2c5fd0 }

.roster { display: grid; gap: 0.6rem; margin: 0; padding: 0; list-style: none; outline: none }
.roster > li { min-width: 0; margin: 0; padding: 0.6rem 0.75rem; border-radius: var(--radius) }
.vacancy { border: 2px dashed var(--line); color: var(--muted-foreground); text-align: center }

.animal { display: grid; grid-template-columns: 100%; gap: 0.5rem; background: #fff; box-shadow: 0 0 0 1px var(--line) }
.animal > header { display: flex; flex-wrap: wrap; align-items: center; gap: 0.3rem }
.animal h3 { margin-right: auto; color: var(--skin); font: bold 0.95rem var(--font-sans) }

.arms, .peek { display: flex; flex-wrap: wrap; align-items: center; gap: 0.35rem }

.arm {
  gap: 0.2rem;
  min-height: 2rem;
  padding: 0 0.65rem;
  border: 0;
  border-radius: 1rem;
  background: var(--skin);
  color: #fff;
  font-size: 0.85rem;
  font-weight: bold;
  letter-spacing: 0.03em;
  opacity: 1;
}

.arm small { color: inherit }
.arm:hover:enabled { filter: brightness(1.08) }
.arm.wanted { background: var(--gold); color: var(--gold-ink) }
.arm[aria-expanded="true"] { box-shadow: 0 0 0 2px #fff, 0 0 0 4px var(--deep) }
.empty-place { width: 2rem; height: 2rem; border: 2px dashed var(--line); border-radius: 1rem }

/* Cutting and regrowing */

.cutter { display: grid; grid-template-columns: 100%; gap: 0.5rem; padding-top: 0.6rem; border-top: 1px solid var(--line) }
.cutter > p { color: var(--muted-foreground); font-size: 0.85rem; text-align: center }
.cutter form { display: grid; gap: 0.2rem }
.cutter footer { display: flex; justify-content: end; gap: 0.5rem; margin: 0; padding: 0; border: 0 }

.letters { display: flex; align-items: center; justify-content: center; font-size: 1.5rem; font-weight: bold }
.letters span { padding: 0 0.06em }

.scissors {
  flex: 0 1 1.75rem;
  min-width: 0;
  min-height: 2.5rem;
  margin: 0 0.1rem;
  padding: 0;
  border: 1px dashed var(--skin);
  border-radius: 0.5rem;
  background: none;
  color: var(--skin);
}

.scissors svg { width: 1.05rem; height: 1.05rem; margin: 0; rotate: -90deg }
.scissors:hover, .scissors[aria-pressed="true"] { background: var(--skin); color: #fff }

.regrowth { display: grid; gap: 0.2rem }
.caption { display: flex; align-items: baseline; gap: 0.5rem; font-size: 0.8rem }
.caption label { flex: none; font-size: inherit; font-weight: bold; white-space: nowrap }
.caption button { margin-left: auto; font-size: inherit }
.tally { color: var(--muted-foreground) }
.tally mark { padding: 0 0.3em; border-radius: 0.3em; background: var(--gold); color: var(--gold-ink); white-space: nowrap }

.spelling {
  display: flex;
  align-items: center;
  padding: 0 0.75rem;
  border: 2px solid var(--line);
  border-radius: 0.6rem;
  font-size: 1.25rem;
  letter-spacing: 0.06em;
}

.spelling:focus-within { border-color: var(--deep) }
.spelling.ready { background: #eaf8ef }
.spelling.wrong { border-color: #c0271b }

.spelling input {
  flex: 1;
  width: 0;
  min-height: 2.4rem;
  padding: 0;
  border: 0;
  border-radius: 0;
  outline: 0;
  background: none;
  box-shadow: none;
  color: var(--primary-text);
  font: inherit;
  font-weight: bold;
  letter-spacing: inherit;
  text-transform: uppercase;
}

.spelling input::placeholder { font-size: 0.9rem; font-weight: normal; letter-spacing: 0; text-transform: none }
.piece input { text-align: right }
.verdict { min-height: 1.5em; font-size: 0.8rem }

/* A long list scrolls by itself, to leave room for the rest of the form. Half a row shows that it does. */
.peek { max-height: 7.4rem; margin: 0 -0.25rem 0.25rem; padding: 0.25rem; overflow-y: auto }
.peek .arm { min-height: 1.7rem; font-size: 0.75rem }
.peek .arm:not(.wanted) { background: #efe8d5; color: var(--foreground) }

/* The goal, and reaching it */

.goal { display: contents }
.goal em { color: var(--primary-text) }
.eyebrow { color: var(--muted-foreground); font-size: 0.75rem; letter-spacing: 0.1em; text-transform: uppercase }
.figures { display: flex; flex-wrap: wrap; align-items: center; gap: 0.1rem 0.4rem; font-size: 0.8rem }
#snips { margin-left: auto; font-weight: bold }

.pips, .pearls { display: inline-flex; gap: 0.15em }
.pips i, .pearls i { width: 1em; height: 1em; border-radius: 50%; background: rgb(90 80 50 / 0.16) }
.pips .lit { background: var(--gold); box-shadow: inset 0 0 0 1px #b8860b }

.pearls .lit {
  background: radial-gradient(circle at 35% 30%, #fff 15%, #f3dcea 50%, #9d9bcb);
  box-shadow: 0 0.05em 0.12em rgb(20 30 70 / 0.55);
}

.notice { padding: 0.55rem 0.75rem; border-radius: var(--radius); background: #dcefe9; font-size: 0.85rem }

.victory {
  display: grid;
  justify-items: center;
  gap: 0.5rem;
  padding: 1.25rem;
  border-radius: var(--radius);
  background: linear-gradient(#0f5563, var(--deep));
  color: var(--paper);
  text-align: center;
}

.victory h2 { color: var(--gold); font-size: 1.6rem }
.victory .pearls { gap: 0.3em; font-size: 2rem }
.victory .pearls i:not(.lit) { background: rgb(255 255 255 / 0.14) }
.victory button { border: 0; background: var(--gold); color: var(--gold-ink); font-weight: bold }
.victory .secondary { background: rgb(255 255 255 / 0.14); color: inherit }
.streak { font-weight: bold }

/* The tools, and the hint that they give */

.tools {
  display: flex;
  flex-wrap: wrap;
  gap: 0.5rem;
  padding: 0.6rem 1rem;
  border-top: 1px solid var(--line);
  background: var(--paper);
}

.tools button { flex: auto; white-space: nowrap }
.hint { flex: 100%; color: var(--gold-ink); font-size: 0.85rem; font-weight: bold }
.hint:empty { position: absolute }

/* Dialogs */

dialog { width: 46rem; max-width: calc(100vw - 1.5rem); background: var(--paper) }
dialog > header { display: flex; align-items: center; justify-content: space-between }
dialog h2 { margin: 0; font-size: 1.4rem }
dialog .streak { margin: 0; color: var(--primary-text) }

/* The list of pools */

.chooser > .row { justify-content: space-between; margin-bottom: 0.6rem }

.pools { display: grid; grid-template-columns: repeat(auto-fill, minmax(13rem, 1fr)); gap: 0.6rem }

.pools button {
  display: grid;
  grid-template-columns: 100%;
  gap: 0.15rem;
  padding: 0.7rem 0.8rem;
  border-radius: var(--radius);
  background: #fff;
  box-shadow: 0 0 0 1px var(--line);
  text-align: start;
}

.pools button:hover, .pools [aria-current="true"] { box-shadow: 0 0 0 2px var(--primary) }
.pools button > span { display: flex; align-items: center; justify-content: space-between; margin-top: 0.3rem }
.tides { grid-template-columns: 1fr 1fr; margin-bottom: 0.6rem }
.pools .tide { grid-template-rows: auto 1fr auto; align-items: start; background: #dcefe9 }
.pools .tide > span { flex-wrap: wrap; gap: 0.2rem 0.4rem }

/* The calendar */

/* It hangs from the top, so that the arrows stay put as months of different heights go by. */
.calendar { width: 32rem; max-height: 92dvh; margin-top: 4dvh; padding: 1rem min(1.5rem, 3vw) }
.calendar > header { margin-bottom: 0 }
.calendar h3 { margin: 0; font-size: 1.1rem }
.months { display: flex; align-items: center; justify-content: space-between; margin-top: 0.5rem }

.calendar table { width: 100%; margin: 0.25rem 0 0.5rem; table-layout: fixed }
.calendar tr { background: none }
.calendar th, .calendar td { height: auto; padding: 2px; border: 0; background: none; text-align: center }

.day {
  display: grid;
  grid-template: 1.3rem 0.8rem 0.8rem / 100%;
  place-items: center;
  gap: 0;
  width: 100%;
  padding: 0 0 0.2rem;
  border-radius: 0.5rem;
}

.day:enabled { background: #fff; box-shadow: 0 0 0 1px var(--line) }
.day[aria-current] { background: #dcefe9 }
.day:enabled:hover, .day[aria-pressed="true"] { box-shadow: 0 0 0 2px var(--primary) }
.date { display: flex; align-items: center; gap: 0.1rem }
.standing { display: flex; font-size: 0.62rem; line-height: 1 }

/* Pearls this small need more contrast. */
.standing i { background: none; box-shadow: inset 0 0 0 1px var(--line) }
.standing .lit { background: radial-gradient(circle at 35% 30%, #fff 5%, #c9a5d6 40%, #55529a) }
.standing small { color: var(--primary-text); font-size: inherit; font-weight: bold }

.counted { display: flex; padding: 0.1rem; border-radius: 50%; background: var(--primary); color: #fff }
.counted svg { width: 0.6rem; height: 0.6rem; margin: 0; stroke-width: 4 }
.legend { display: flex; align-items: baseline; gap: 0.3rem; margin: 0; font-size: 0.8rem }

#offers p { margin: 0; font-size: 0.85rem }
#offers .tides { margin: 0.4rem 0 0 }

/* How to play */

.help { width: 36rem }
.help p { margin: 0.9rem 0 0 }
.help dl { display: grid; grid-template-columns: auto 1fr; gap: 0.5rem 1rem; margin: 0.9rem 0 0 }
.help dt { color: var(--primary-text); font-size: inherit; font-weight: bold }
.help dd { margin: 0 }
.help .muted { font-size: 0.8rem }
.example { display: flex; flex-wrap: wrap; align-items: center; justify-content: center; gap: 0.5rem }
.example .arm { display: inline-flex; align-items: center }

/* Layouts

   The page's size makes three choices, and none of them overrides another. A rem is usually 16 pixels.

   1. Where the pool is
      wide      over 52rem wide, as on a laptop    beside a column of 25rem
      upright   narrower, and taller than wide     above the column
      sideways  narrower, and wider than tall      beside the column, with half the width if it can

   2. How much room the column has
      roomy     over 52rem wide and 32rem high     the panel scrolls, and the tools stay below it
      small     any other                          the same, with a smaller subject
      cramped   under 20rem high, or at most       the whole column scrolls, tools and all
                35rem wide and 32rem high

   3. Whether the buttons are shortened
      header    up to 40rem wide                   icons without their words
      tools     up to 40rem wide, or sideways      smaller words, closer together */

/* 1. Where the pool is */

.app > main { display: grid; grid-template: minmax(0, 1fr) / minmax(0, 1fr) 25rem; padding: 0 }

/* Upright */
@media (max-width: 52rem) and (orientation: portrait) {
  .app > main { grid-template: min(90vw, 42dvh) minmax(0, 1fr) / minmax(0, 1fr) }
  .panel { gap: 0.6rem }
  .eyebrow:not(.dated) { display: none }
}

/* Sideways. The form needs 14rem, however little that leaves for the pool. */
@media (max-width: 52rem) and (orientation: landscape) {
  .app > main { grid-template-columns: 1fr minmax(14rem, 1fr) }
  .tools { gap: 0.3rem; padding: 0.4rem 0.5rem }
}

/* 2. How much room the column has */

/* The tools have a row of their own, so they cover nothing however tall a hint makes them. */
.column {
  --panel-padding: 1rem;
  --subject-size: 1.7rem;

  /* A field that's scrolled to stops this far down, to clear a subject of that size that has wrapped. */
  --subject-room: 5rem;

  display: grid;
  grid-template: minmax(0, 1fr) auto / minmax(0, 1fr);
}

.panel { padding: var(--panel-padding); overflow-y: auto; scroll-padding: 1rem 0 }

/* During a snip the subject stays at the top. It reaches over the panel's padding, so that nothing
   shows around it as the rest scrolls by. */
.goal h2 {
  margin: -0.75rem calc(-1 * var(--panel-padding));
  padding: 0.3rem var(--panel-padding);
  background: var(--paper);
  font-size: var(--subject-size);
  line-height: 1.15;
}

.panel:has(.cutter) { scroll-padding-top: var(--subject-room) }
.panel:has(.cutter) .goal h2 { position: sticky; top: calc(-1 * var(--panel-padding)); z-index: 1 }

/* Small */
@media (max-width: 52rem), (max-height: 32rem) {
  .column { --subject-size: 1.3rem; --subject-room: 4rem }
  .goal h2 { margin-block: -0.3rem }
  .panel:has(.cutter) { scroll-padding-bottom: 0.5rem }

  /* Cramped, where the tools and a hint could fill the column. The smallest phone on its side is
     35.5rem by 20rem, and still has room for them. So this begins just under each of those. */
  @media (max-height: 19.9rem), (max-width: 35rem) and (max-height: 32rem) {
    .column { --panel-padding: 0.5rem; --subject-size: 1rem }

    /* The column scrolls in the panel's place, and has no padding for the subject to reach over. */
    .column { position: relative; display: flex; flex-direction: column; overflow-y: auto }
    .column:has(.cutter) { scroll-padding: var(--subject-room) 0 1rem }
    .panel { flex: 1 0 auto; overflow-y: visible }
    .panel:has(.cutter) .goal h2 { top: 0 }

    /* The form has to fit a column of 14rem. */
    .roster > li, .spelling { padding-inline: 0.4rem }
    .letters, .spelling { font-size: 1rem }
    .caption, .cutter footer { flex-wrap: wrap; row-gap: 0 }
    .tally { order: 1; flex: 100% }
  }
}

/* 3. Whether the buttons are shortened */

/* The header's buttons show only their icons. Their words are still there for screen readers. */
@media (max-width: 40rem) {
  .app > header { gap: 0; padding: 0.2rem 0.4rem 0.2rem 0.75rem }
  .app > header h1 { font-size: 1.1rem; white-space: nowrap }
  .app > header button { padding-inline: 0.6rem }
  .app > header span { position: absolute; width: 1px; overflow: hidden; clip-path: inset(50%) }
}

@media (max-width: 40rem), (max-width: 52rem) and (orientation: landscape) {
  .tools button { padding-inline: 0.4rem; font-size: 0.85rem }
}

/* Forced colors */

/* Forced colors drop our backgrounds and shadows, so whatever those showed is shown by borders. The
   look would let a chosen button keep its own colors, which then clash with ours. */
@media (forced-colors: active) {
  .app button { forced-color-adjust: auto; background: ButtonFace; color: ButtonText }
  .app button:disabled { color: GrayText; opacity: 1 }
  .app :is(.arm, .animal, .victory, .victory button, .counted) { border: 1px solid }
  .app .arm.wanted, .app .day[aria-current] { border: 3px double }
  .app button:is([aria-pressed="true"], [aria-current="true"], .arm[aria-expanded="true"]) { border: 3px solid Highlight }
  .spelling:focus-within { border-color: Highlight }
  .pips i, .pearls i { border: 1px solid }
  .pips .lit, .pearls .lit { background: CanvasText }
  .standing .pearls { font-size: 0.5rem }
}
