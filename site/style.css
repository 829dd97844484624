@import "stet/look";

@palette { color: #2f9c95 }

:root {
  --gold: rgb(255 203 71);
  --violet: rgb(190 140 255);
  --ice: #cdeefb;
  --night: #0d1a17;
  --font-heading: "Iowan Old Style", Palatino, Georgia, serif;
}

body { background: var(--night) }

.game {
  display: grid;
  grid-template: "stage masthead" auto "stage notes" minmax(0, 1fr) / minmax(0, 1fr) 21rem;
  height: 100dvh;
  min-height: 32rem;
  background: #0b1514;
}

.masthead { grid-area: masthead; padding: 1.25rem 1.25rem 0 }
.masthead h1 { font-size: 1.45rem; color: #f3ead2 }
.masthead p { margin-top: 0.4rem; color: var(--muted-foreground) }

.stage {
  grid-area: stage;
  position: relative;
  display: flex;
  flex-direction: column;
  background: var(--night);
}

#pond { flex: 1 1 0; width: 100%; min-height: 0 }

@media (max-width: 56rem) {
  .game { grid-template: "masthead" "stage" "notes" 1fr / minmax(0, 1fr); height: auto; min-height: 100dvh }
  .masthead { padding: 0.6rem 1rem }
  .masthead h1 { font-size: 1.15rem }
  #pond { flex: none; height: min(66vw, 85svh) }
}

/* The canvas is taller than it's wide here, so the picture stands the pond on end. */
@media (max-width: 36rem) {
  #pond { height: 150vw }
}
