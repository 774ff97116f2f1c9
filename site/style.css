@import "stet/look";

@palette { color: #2fc4b8; gray: cool }

:root {
  --radius: 10px;
  --font-heading: "Iowan Old Style", "Palatino Linotype", Palatino, Georgia, serif;
  --night: #06141a;
  --lit: #4fd8cf;
  --gold: #ffc94a;
}

body {
  background: radial-gradient(circle at 35% 50%, #0d2a30, var(--night) 70%) fixed var(--night);
}

.game {
  --pond-width: min(100dvh - 3rem, 100vw - 29rem);
  display: grid;
  grid-template: "pond masthead" auto "pond panel" minmax(0, 1fr) / var(--pond-width) 23rem;
  gap: 1rem 3rem;
  justify-content: center;
  height: 100dvh;
  padding: 1.5rem;
  background: none;
}

.masthead { grid-area: masthead; display: flex; gap: 0.25rem; align-items: center }
.masthead button[aria-pressed]:not(:hover) { background: none; color: inherit }
.masthead h1 { flex: 1; margin: 0; white-space: nowrap; font-size: 1.7rem; font-weight: 600; letter-spacing: -0.01em }
.hot { color: #ff8a5c }
.cold { color: #93a9ff }

.basin {
  position: relative;
  grid-area: pond;
  align-self: center;
  border-radius: 50%;
  background: #0a1512;
  box-shadow: 0 0 0 1px #020a0d, 0 0 70px #2fc4b826;
}

.basin canvas { display: block; width: 100%; height: auto; aspect-ratio: 1; border-radius: 50%; touch-action: none; cursor: grab }
.basin canvas.aiming { cursor: pointer }
#surface { position: absolute; inset: 0; pointer-events: none }

.panel { grid-area: panel; display: flex; flex-direction: column; gap: 1rem; min-height: 0 }

.standing h2 { font-size: 1.45rem; font-weight: 400 }
.standing b { color: var(--lit) }
.standing .gold { color: var(--gold) }
.standing p { margin-top: 0.25rem; min-height: 2lh; color: var(--muted-foreground) }

.forecast, .catch { padding: 0.75rem 1rem; border-radius: 14px; background: #0e2229; border: 1px solid #1b363e }
.forecast header { display: flex; gap: 0.75rem; align-items: center; justify-content: space-between; height: 2.5rem }
.forecast header button { flex: none; width: 7.5rem; padding-inline: 0; font-variant-numeric: tabular-nums }
.forecast p { margin: 0; line-height: 1.25 }
.forecast small { display: block; color: var(--muted-foreground); font-size: 0.75rem }

.bars { display: flex; gap: 3px; justify-content: center; height: 5.75rem; margin: 0.25rem 0; padding: 0 }
.bars li { display: flex; flex: 0 1 2.25rem; flex-direction: column; justify-content: end; min-width: 0; margin: 0; text-align: center }
.bars small { margin-inline: -0.5rem; font-size: 0.7rem }
.bars div { min-height: 2px; border-radius: 3px 3px 0 0 }

.catch { display: grid; gap: 0.6rem }
.catch > * { margin: 0 }
.catch dl { display: grid; grid-template-columns: 3rem 1fr; gap: 0.35rem; align-items: center }
.catch dd { display: flex; flex-wrap: wrap; gap: 0.2rem; margin: 0 }
.catch .pad { width: 1.5rem; height: 1.5rem; font-size: 0.8rem }
.route, .score { color: var(--muted-foreground); font-size: 0.8rem }
.score { margin: 0 0 -0.5rem; text-align: center }

.actions { display: flex; gap: 0.5rem }
.actions > * { flex: 1 1 auto }

.clues { flex: 1; min-height: 5rem; margin: 0; padding: 2px; list-style: none; overflow-y: auto }
.clues li { margin: 0 }

.clue {
  display: grid;
  grid-template-columns: auto 1fr auto;
  gap: 0.75rem;
  align-items: center;
  width: 100%;
  padding: 0.25rem 0.5rem;
  border-radius: var(--radius);
  text-align: start;
}

.clue:hover { background: #ffffff12 }
.clue small { color: var(--muted-foreground); font-variant-numeric: tabular-nums }

.pad {
  display: grid;
  place-content: center;
  width: 1.75rem;
  height: 1.75rem;
  border-radius: 50%;
  color: #1a1030;
}

.ponds { display: flex; gap: 0.25rem }

.ponds button {
  display: grid;
  flex: 1;
  gap: 0;
  justify-content: center;
  padding: 0.4rem 0;
  border: 1px solid transparent;
  border-radius: var(--radius);
  color: var(--muted-foreground);
  text-align: center;
}

.ponds button:hover { background: #ffffff12 }
.ponds button[aria-pressed="true"] { border-color: #2b5a60; background: #0e2229; color: var(--lit) }

.help { width: 38rem; max-width: calc(100vw - 1.5rem) }
.help h3 { color: var(--lit) }
.help .shortcuts { columns: 13rem }

@media (max-width: 52rem) {
  .game {
    grid-template: "masthead" "pond" "panel" 1fr / minmax(0, 34rem);
    height: auto;
    padding: 0.75rem;
  }

  .masthead h1 { font-size: 1.4rem }
}
