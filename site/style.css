@import "stet/look";

@palette { color: #f3c98b; gray: cool }

:root {
  --night: #070d18;
  --panel: #0d1829;
  --rule: #1f3049;
  --silver: #e6eef8;
  --mist: #9db1c9;
  --gold: #f3c98b;
  --rose: #ff9db0;
  --font-heading: "Iowan Old Style", "Palatino Linotype", Palatino, Georgia, serif;
}

html, body { background: var(--night) }

main {
  display: grid;
  grid-template: "head side" auto "arena side" minmax(0, 1fr) / minmax(0, 1fr) 20rem;
  gap: 0.25rem 1.25rem;
  height: 100dvh;
  min-height: 34rem;
  max-width: 110rem;
  margin: 0 auto;
  padding: 1.25rem;
  color: var(--silver);
  background: var(--night);
}

main > header {
  grid-area: head;
  display: flex;
  flex-wrap: wrap;
  align-items: center;
  gap: 0.75rem 1.5rem;
}

hgroup { flex: 1 1 20rem }
hgroup p { color: var(--mist) }
h1 { font: italic 400 2.25rem / 1.1 var(--font-heading); letter-spacing: 0 }

.name-form { position: relative; display: flex; flex-direction: row; gap: 0.5rem; width: 17rem }
.name-form input { flex: 1; min-width: 0 }
.name-form small { position: absolute; top: 100%; z-index: 1; padding-top: 0.25rem; color: var(--rose) }

.arena {
  grid-area: arena;
  display: flex;
  flex-direction: column;
  align-items: center;
  justify-content: center;
  gap: 0.5rem;
  container-type: size;
}

/* The canvas keeps its shape, and leaves room for the buttons under it. */
canvas {
  display: block;
  width: min(100cqw, (100cqh - 6rem) * 1200 / 730);
  aspect-ratio: 1200 / 730;
  cursor: crosshair;
  touch-action: none;
  user-select: none;
}

.stage { position: relative }

.invitation {
  position: absolute;
  inset: 4% 0 0;
  display: grid;
  place-content: center;
  color: #c9dcf3;
  font: italic 400 clamp(1.3rem, 4cqw, 2.5rem) / 1.2 var(--font-heading);
  text-align: center;
  pointer-events: none;
  user-select: none;
}

.controls { display: flex; gap: 0.5rem }
.play { min-width: 8rem }

/* The choice of ice and the figure's buttons take their room from the list, and none from the rink. */
.beside { grid-area: side; display: grid; grid-template-rows: auto auto minmax(0, 1fr); gap: 0.75rem; min-height: 0 }
.ice-choice { display: flex; align-items: center; gap: 0.5rem }
.ice-choice > span { padding-inline: 0.25rem; color: var(--mist) }

.ice-choice label {
  flex: 1;
  display: flex;
  align-items: center;
  justify-content: center;
  gap: 0.5rem;
  min-height: 2.75rem;
  border: 1px solid var(--rule);
  border-radius: var(--radius);
  background: var(--panel);
  cursor: pointer;
}

.ice-choice label:has(:checked) { border-color: var(--gold) }
.ice-choice input { margin: 0 }

.figure-buttons { display: grid; grid-template-columns: 1fr 1fr; gap: 0.5rem }
.copy-by-hand textarea { height: 10rem; field-sizing: fixed; overflow-wrap: anywhere }

@media (max-width: 62rem) {
  main { display: flex; flex-direction: column; gap: 1rem; height: auto; padding: 1rem 0.75rem }
  h1 { font-size: 1.9rem }
  .arena { container-type: inline-size }
  canvas { width: min(100cqw + 1.5rem, 90dvh * 1200 / 730); max-width: none }
}
