@import "stet/look";

@palette { color: #b23a48; gray: warm }

:root {
  --dough: #f7e6c1;
  --butter: #ffc91f;
  --chocolate: #552c19;
  --almond: #dd8462;
  --crust: #b98a4e;
  --berry: #b23a48;
  --leaf: #2f7036;
  --ink: #43281a;
  --faded-ink: #74543f;
  --paper: #fffdf7;
  --wall: #f7ead6;
  --slate: #2f5d66;
  --radius: 10px;
  --font-heading: "Iowan Old Style", "Palatino Linotype", Palatino, Georgia, "Liberation Serif", serif;
  --font-sans: "Avenir Next", "Segoe UI", Roboto, "Liberation Sans", sans-serif;
}

html, body { background: var(--wall) }
body { min-height: 100dvh; color: var(--ink) }

/* The shop's awning. */
body::before {
  content: "";
  position: absolute;
  inset: 0 0 auto;
  height: 20px;
  background:
    radial-gradient(24px 20px at 24px 0, var(--berry) 96%, transparent) 0 0 / 96px 20px,
    radial-gradient(24px 20px at 72px 0, var(--paper) 96%, transparent) 0 0 / 96px 20px;
  filter: drop-shadow(0 2px 1px #5a341c30);
}

.bakery {
  display: grid;
  grid-template: auto minmax(0, 1fr) / minmax(0, 1fr);
  gap: 0.7rem;
  max-width: 90rem;
  height: clamp(36rem, 100dvh, 62rem);
  margin: 0 auto;
  padding: 1.9rem 1.25rem 1.1rem;
  background: none;
  color: var(--ink);
}

h1, h2, h3 { font-family: var(--font-heading) }

main {
  display: grid;
  grid-template: "order bench" auto "inside bench" minmax(0, 1fr) / 22rem minmax(0, 1fr);
  gap: 0.8rem 1.25rem;
}

/* An order's list of slices and the kitchen's take the same place. */
.slices { --layer-height: 0.6rem; grid-area: inside; min-height: 0 }

/* On a touch screen, or in a window too short for the list to scroll by itself, the page scrolls. */
@media (pointer: coarse), (max-height: 40rem) {
  .slices { align-self: start; padding-bottom: 1rem }
}

@keyframes appear { from { opacity: 0 } }

@media (prefers-reduced-motion: reduce) {
  * { animation: none !important; transition: none !important }
}

@media (min-width: 88rem) and (min-height: 54rem) {
  :root { font-size: 115% }
}

@media (max-width: 52rem) {
  .bakery { height: auto; gap: 0.4rem; padding: 1.6rem 0.6rem 1rem }
  main { grid-template: "order" "bench" "inside" / minmax(0, 1fr); gap: 0.6rem }
}
