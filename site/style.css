@import "stet/look";

@palette { color: #ffbe46; gray: warm }

:root {
  --font-heading: "Iowan Old Style", "Palatino Linotype", Palatino, Georgia, serif;
}

body {
  background: #0d1011;
}

.game {
  display: grid;
  grid-template-columns: 20rem minmax(0, 1fr);
  min-height: 100dvh;
  background: radial-gradient(ellipse at 62% 45%, #252a29, #0d1011 70%);
}

.stage {
  container-type: size;
  display: grid;
  place-items: center;
}

/* The canvas keeps the room's proportions, which viewport.stet relies on. */
canvas {
  width: min(100cqw, 100cqh * 10 / 7);
  aspect-ratio: 10 / 7;
  touch-action: none;
}
