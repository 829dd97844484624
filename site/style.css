/*
  The page has four layouts, and a window gets just one of them. A rem is usually 16 pixels.

    Width               Up to 32rem tall    Taller
    under 35.5rem       upright phone       upright phone
    35.5rem to 36rem    sideways phone      upright phone
    up to 56rem         sideways phone      tablet
    wider               sideways phone      laptop

  An upright phone's layout goes up to 36rem. But the narrowest sideways phone that README.md
  promises is 568 pixels, or 35.5rem, so a short window changes over half a rem sooner.

  The laptop's rules come first, and the other layouts change them. The dialogs come last.
*/

@import "stet/look";

@palette { color: #2f9c95 }

:root {
  --gold: rgb(255 203 71);
  --violet: rgb(190 140 255);
  --mint: #9ff0d4;
  --ice: #cdeefb;
  --cream: #f3ead2;
  --panel: #0b1514;
  --night: #0d1a17;
  --font-heading: "Iowan Old Style", Palatino, Georgia, serif;
}

/* ----- A laptop: the notes stand beside the stage ----- */

body { background: var(--night) }
.game p { margin-block: 0 }

.game {
  display: grid;
  grid-template: "stage masthead" auto "stage notes" minmax(0, 1fr) / minmax(0, 1fr) 21rem;
  height: 100dvh;
  min-height: 32rem;
  background: var(--panel);
}

.masthead { grid-area: masthead; padding: 1.25rem 1.25rem 0 }
.masthead h1 { font-size: 1.45rem; color: var(--cream); margin-bottom: 0.4rem }
.masthead p { color: var(--muted-foreground) }

.stage {
  --caption-height: 4.25rem;
  grid-area: stage;
  display: flex;
  flex-direction: column;
  background: var(--night);
}

#pond { flex: 1 1 0; width: 100%; min-height: 0; touch-action: pinch-zoom; user-select: none }
#pond:focus-visible { outline-offset: -3px }
#pond.playable { cursor: pointer }

.gold { --team: var(--gold) }
.violet { --team: var(--violet) }

.score {
  display: grid;
  grid-template-columns: 1fr auto 1fr;
  align-items: center;
  background: var(--panel);
}

.tally { display: flex; align-items: center; gap: 0.7rem; padding: 0.6rem 1.25rem; color: var(--team) }
.tally.violet { flex-direction: row-reverse }
.tally strong { font: 700 2.4rem / 1 var(--font-heading); font-variant-numeric: lining-nums }
.tally span { padding: 0.15rem 0.7rem; border-radius: 1rem; font-weight: 600; transition: background 0.3s, color 0.3s }
.tally.to-move span { background: var(--team); color: var(--night) }
.countdown { display: grid; text-align: center; color: var(--ice) }

.shares { grid-column: 1 / -1; display: flex; height: 6px }
.shares div { background: var(--team, #3d7486); transition: flex-grow 1s }

/* Its height is fixed, or a longer sentence would resize the pond under the pointer. */
.caption { display: grid; align-content: center; height: var(--caption-height); padding: 0 0.75rem; text-align: center; background: var(--panel) }
.news { color: var(--muted-foreground) }
.prompt { font-size: 1rem; font-weight: 600; line-height: 1.25 }

.notes {
  grid-area: notes;
  display: flex;
  flex-direction: column;
  gap: 1rem;
  padding: 1.25rem 1.25rem 0;
  overflow-y: auto;
}

/* The buttons stay in sight when a short window makes the notes scroll. */
.controls {
  --gap: 0.4rem;
  position: sticky;
  bottom: 0;
  display: grid;
  gap: 0.5rem;
  margin-top: auto;
  padding: 0.5rem 0 1rem;
  background: var(--panel);
}

/* A toast goes over the title, since its usual corner has the buttons. */
.toasts { --toasts-inset: 1rem 1rem auto auto }

.controls button { flex: auto }
.matchup { color: var(--muted-foreground); font-size: 0.8rem }

/* It's as tall whatever it holds, or pressing the chart would move the chart. */
#panel { flex: none; min-height: 14.25rem; outline: none }

.notes h2 { margin: 0; font-size: 1.1rem; color: var(--cream) }

.notes header { display: flex; align-items: center; justify-content: space-between; margin-bottom: 0.6rem }
.found { display: grid; grid-template-rows: repeat(4, 2.75rem); gap: 0.35rem; outline: none }
:is(.found, .moves) button { height: auto; padding-block: 0; justify-content: start; gap: 0.7rem; text-align: start; line-height: 1.25 }
:is(.found, .moves) small { display: block; color: var(--muted-foreground) }
:is(.found, .moves) b { flex: none; width: 1.5rem; text-align: center; border-radius: 1rem; background: var(--mint); color: var(--night); line-height: 1.5rem }
:is(.found, .moves) strong { margin-left: auto; color: var(--mint); font-size: 1.05rem }

.moves { display: grid; grid-template-rows: repeat(2, 3.75rem); gap: 0.35rem }
.play-on { width: 100%; margin-top: 0.6rem }
.moves .played b { background: var(--team) }
.moves .played strong { color: var(--team) }
.moves [aria-pressed="true"] { box-shadow: inset 0 0 0 2px var(--cream) }

:is(.found, .moves) p:only-child { grid-row: 1 / -1 }

:is(.found, .moves) p {
  display: grid;
  place-content: center;
  padding-inline: 1rem;
  border: 1px dashed var(--border);
  border-radius: var(--radius);
  color: var(--muted-foreground);
  text-align: center;
}

.legend ul { display: grid; grid-template-columns: repeat(4, 1fr); margin: 0.6rem 0; padding: 0 }
.legend li { display: grid; justify-items: center; gap: 0.2rem; margin: 0; font-size: 0.8rem }

.legend b {
  display: grid;
  place-content: center;
  width: 2.6rem;
  height: 3rem;
  clip-path: polygon(50% 0, 100% 25%, 100% 75%, 50% 100%, 0 75%, 0 25%);
}

.scoops-0 { background: radial-gradient(circle, #06263c 52%, #175468 56%) }
.scoops-1 { background: #175468 }
.scoops-2 { background: radial-gradient(circle, #7a6546 52%, #175468 56%) }
.scoops-3 { background: radial-gradient(circle, #c7b69e 44%, #7a6546 47% 56%, #175468 60%); color: var(--night) }
.race { min-height: 2lh; color: var(--muted-foreground) }

.verdict {
  margin-block: 0.5rem;
  align-self: center;
  display: flex;
  align-items: center;
  gap: 1.25rem;
  padding: 0.6rem 0.75rem 0.6rem 1.25rem;
  border: 1px solid var(--ice);
  border-radius: 1rem;
  background: #0b1c24ee;
  box-shadow: 0 0 2rem #cdeefb55;
}

.verdict h2 { margin: 0; font: 700 clamp(1.05rem, 3vw, 1.9rem) var(--font-heading); color: var(--ice) }
.best-scoop, .costliest { display: grid; gap: 0.5rem }
.best-scoop { margin-top: 0.75rem }
.best-scoop button { width: 100%; height: auto; padding-block: 0.4rem; white-space: normal; text-align: start; line-height: 1.25 }
.costliest .moves { grid-template-rows: repeat(2, 2.5rem) }
.costliest .moves strong { color: var(--team) }

.steps {
  display: flex;
  flex-wrap: wrap;
  align-items: center;
  justify-content: center;
  gap: 0.25rem 1rem;
  padding: 0.5rem 0.75rem;
  border-top: 2px solid var(--mint);
  background: #12302b;
}

.steps h2 { margin: 0; font-size: 1.2rem; color: var(--mint); font-variant-numeric: lining-nums }
.steps .row { --gap: 0.4rem }

@keyframes surface { from { opacity: 0; translate: 0 1rem } }
@media (prefers-reduced-motion: no-preference) { .verdict { animation: surface 0.8s backwards } }

.plot { max-width: 26rem; margin-top: 0.5rem }
.chart svg { display: block; width: 100%; margin-bottom: 0.3rem; outline-offset: 2px }
.chart svg:not(:focus-visible) { outline: none }
.chart line { stroke: #4d6865; pointer-events: none }
.chart rect { fill: var(--team); cursor: pointer }
.chart .column { fill: transparent; cursor: pointer }
.chart .column:hover { fill: #ffffff18 }
.chart .column.on-show { fill: #9ff0d450 }
.chart text { fill: var(--team, var(--muted-foreground)); font-size: 11px; dominant-baseline: central }
.scale path { stroke: #4d686566; pointer-events: none }
.scale text { text-anchor: end }
.numbers text { text-anchor: middle }
.chart p { color: var(--muted-foreground); font-size: 0.8rem }
.chart .reading { stroke: white; stroke-width: 2 }
.chart h2 { white-space: nowrap }

/* ----- A sideways phone: the notes stay beside the stage, and everything closes up ----- */

@media (height <= 32rem) and (width >= 35.5rem) {
  .game { grid-template-columns: minmax(21rem, 1fr) minmax(0, clamp(19rem, 40vw, 21rem)); min-height: 0 }
  .masthead { padding: 0.5rem 0.75rem 0 }
  .masthead h1 { margin: 0; font-size: 1.15rem }
  .masthead p, .news { font-size: 0.75rem }
  .notes { padding: 0.5rem 0.75rem 0 }
  .controls { position: static }
  .tally { padding: 0.2rem 0.75rem }
  .tally strong { font-size: 1.6rem }
  .countdown { line-height: 1.15; white-space: nowrap }
  .stage { --caption-height: 3.25rem }
  .prompt, .countdown strong { font-size: 0.875rem }
  .steps { flex-wrap: nowrap; padding-block: 0.1rem }
  .steps h2 { font-size: 1rem; line-height: 1.15 }
  .steps .row { flex: none }
  .verdict { margin-block: 0.2rem; padding-block: 0.2rem }

  /* A wide one has room for the countdown and the neutral count on one line. */
  @media (width >= 52rem) {
    .countdown { display: flex; flex-wrap: wrap; justify-content: center; align-items: baseline; column-gap: 0.6rem }
  }

  /* In a narrow one, the words and the notes close up further, to leave the pond its room. */
  @media (width < 52rem) {
    .tally { gap: 0.15rem; padding-inline: 0.3rem }
    .tally strong { font-size: 1.25rem }
    .tally span { padding: 0.1rem 0.35rem }
    .tally span, .countdown :is(strong, small), .steps h2 { font-size: 0.75rem }
    .stage { --caption-height: 3.5rem; --verdict-lift: 0.25rem }
    .caption { padding-inline: 0.4rem }
    .news, .prompt { line-height: 1.1 }
    .prompt, .steps button { font-size: 0.8125rem }
    .steps { column-gap: 0.4rem; padding-inline: 0.4rem }
    .steps button { padding-inline: 0.5rem }

    .masthead, .notes { padding-inline: 0.4rem }
    .masthead h1, .notes h2 { font-size: 0.95rem }
    #panel { min-height: 15rem }
    .chart header { display: block }
    :is(.found, .moves) button { gap: 0.4rem; padding-inline: 0.4rem; font-size: 0.8125rem; line-height: 1.1; white-space: normal }
    :is(.found, .moves) strong { flex: none; font-size: 0.875rem }
    :is(.found, .moves) small { font-size: 0.75rem }
  }

  /* At a real phone's height, the canvas stays wider than it's tall, so that the pond lies wide. */
  @media (height <= 27rem) {
    #pond { max-height: 50vw; margin-block: auto }
  }

  /* In the shortest, the verdict has no room of its own. The prompt says the same, so just its button
     shows. It lies over the end of the caption, and a little high if that's a narrow one's. */
  @media (height <= 21rem) {
    .verdict {
      position: relative;
      align-self: end;
      height: var(--caption-height);
      margin: 0 0.4rem calc(-1 * var(--caption-height));
      padding: 0 0 var(--verdict-lift, 0);
      border: 0;
      background: none;
      box-shadow: none;
    }

    .verdict h2 { display: none }
    .verdict + .caption { padding-right: 7.5rem }
  }
}

/* ----- A tablet or an upright phone: the notes go below the stage ----- */

@media (height > 32rem) and (width <= 56rem), (width < 35.5rem) {
  .game { grid-template: "masthead" "stage" "notes" 1fr / minmax(0, 1fr); height: auto; min-height: 100dvh }
  .notes { padding: 0 1rem 1.5rem }
  .controls { position: static; order: -1; margin: 0 }
  .masthead { padding: 0.6rem 1rem }
  .masthead h1 { font-size: 1.15rem }

  /* The page scrolls here, and the pond fills most of it, so a swipe up or down has to scroll. */
  #pond { flex: none; height: min(66vw, 85svh); touch-action: pan-y pinch-zoom }

  /* Of those, this is the upright phone. */
  @media (width <= 36rem) {
    /* The title and the stage share the first screen, and the notes hang below it. */
    .game {
      grid-template-rows: auto minmax(min-content, 1fr) 0;
      height: min(100svh, 150vw + 12rem);
      min-height: 0;
    }

    .notes { align-self: start; background: var(--panel) }

    /* The canvas is taller than it's wide here, so the picture stands the pond on end. */
    #pond { flex: 1 1 0; height: auto; min-height: 101vw }

    /* Looking back, the title makes way for the two moves, so that a preview can be seen. */
    .looking-back { height: min(100svh - 6.25rem, 150vw + 12rem) }
    .looking-back .masthead, .comparison header { display: none }
    .looking-back #panel { order: -2; min-height: 0 }
    .comparison .moves { grid-template-rows: repeat(2, 2.75rem) }

    .steps { padding-block: 0.3rem }
    .steps h2 { width: 100%; font-size: 1rem; text-align: center }
    .tally { gap: 0.25rem; padding: 0.4rem 0.6rem }
    .tally strong { font-size: 1.7rem }
    .tally span { padding: 0.1rem 0.45rem; font-size: 0.75rem }
    .countdown > *, .news { font-size: 0.75rem }
    .prompt { font-size: 0.875rem }
  }
}

/* ----- The rules dialog ----- */

.game .help { width: 38rem; max-width: calc(100vw - 2rem) }
.game .help p { margin-block: 0.7rem }
.help h2 { outline: none }
.help strong { color: var(--mint) }

/* ----- The new-game dialog ----- */

.rivals, .head-start { display: grid; gap: 0.6rem }
.head-start .row { --gap: 1.5rem }
:is(.rivals, .head-start) small { display: block; color: var(--muted-foreground) }

/* Only the choices scroll, so the lead, the warning and the buttons stay in sight. The padding leaves room for a focus ring. */
.new-game[open], .new-game form { display: flex; flex-direction: column; min-height: 0 }
.choices { display: grid; gap: 1.25rem; min-height: 4rem; margin: -0.25rem; padding: 0.25rem; overflow-y: auto }

.lead { font-weight: 600 }

/* It stays in the page, taking no room, so that a screen reader hears it fill. */
.lead:empty { position: absolute }

/* On a phone, held either way, it closes up so that few of its choices need scrolling to. */
@media (height <= 32rem), (width <= 36rem) {
  .game .new-game { padding-block: 0.75rem }
  .new-game h2 { margin-bottom: 0.4rem }
  .new-game form, .choices { gap: 0.5rem 1.5rem }
  .rivals, .head-start { gap: 0.25rem }
  .new-game .alert { padding-block: 0.3rem }
  .new-game footer { margin: 0; padding: 0; border: 0 }

  /* On a sideways phone the choices stand side by side, so that all can be seen at once. */
  @media (height <= 32rem) and (width >= 35.5rem) {
    .game .new-game { width: 46rem; max-width: calc(100vw - 2rem) }
    .choices { grid-template-columns: 1fr 1fr }
    .rivals { grid-row: span 2 }

    /* The lead stands beside the buttons, and so takes no room from the choices. */
    .new-game form { display: grid; grid-template: minmax(4rem, 1fr) / 1fr auto }
    .choices, .new-game .alert { grid-column: 1 / -1 }
    .lead { order: 1; align-self: center; line-height: 1.25 }
    .new-game footer { order: 2; grid-column: 2 }
  }
}
