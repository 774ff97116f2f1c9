@import "stet/look";

@palette { color: #2fc4b8; gray: cool }

:root {
  --radius: 10px;
  --font-heading: "Iowan Old Style", "Palatino Linotype", Palatino, Georgia, serif;
  --night: #06141a;
  --lit: #4fd8cf;
  --gold: #ffc94a;
}

body {
  background: radial-gradient(circle at 35% 50%, #0d2a30, var(--night) 70%) fixed var(--night);
}

.game {
  --pond-width: min(100dvh - 3rem, 100vw - 29rem);
  display: grid;
  grid-template: "pond masthead" auto "pond panel" minmax(0, 1fr) / var(--pond-width) 23rem;
  gap: 1rem 3rem;
  justify-content: center;
  height: 100dvh;
  padding: 1.5rem;
  background: none;
}

.masthead { grid-area: masthead }
.masthead h1 { font-size: 1.9rem; font-weight: 600; letter-spacing: -0.01em }
.hot { color: #ff8a5c }
.cold { color: #93a9ff }

.basin {
  grid-area: pond;
  align-self: center;
  border-radius: 50%;
  background: #0a1512;
  box-shadow: 0 0 0 2px #020a0d, 0 0 0 5px #3d5550, 0 0 0 6px #020a0d, 0 0 70px #2fc4b826;
}

.basin canvas { display: block; width: 100%; height: auto; aspect-ratio: 1; border-radius: 50%; touch-action: none; cursor: grab }

@media (max-width: 52rem) {
  .game {
    grid-template: "masthead" "pond" "panel" 1fr / minmax(0, 34rem);
    height: auto;
    padding: 0.75rem;
  }

  .masthead h1 { font-size: 1.4rem }
}
