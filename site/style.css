@import "stet/look";

@palette { color: #2fc4b8; gray: cool }

:root {
  --radius: 10px;
  --font-heading: "Iowan Old Style", "Palatino Linotype", Palatino, Georgia, serif;
  --night: #06141a;
  --slate: #0e2229;
  --slate-edge: #1f3f48;
  --lit: #4fd8cf;
  --gold: #ffc94a;
}

html, body { background: var(--night) }

/* The pond is as large as the window allows, with the panel beside it. */
.game {
  --pond-width: min(100dvh - 3rem, 100vw - 29rem);
  display: grid;
  grid-template: "pond masthead" auto "pond purse" auto "pond panel" minmax(0, 1fr) / var(--pond-width) 23rem;
  gap: 0 3rem;
  justify-content: center;
  height: 100dvh;
  padding: 1.5rem;
  overflow-x: clip;
  background: radial-gradient(circle at 35% 50%, #0d2a30, var(--night) 70%);
}

.top { grid-area: masthead; margin-bottom: 1rem }
.top .alert { display: flex; gap: 0.5rem; align-items: center; margin: 0.5rem 0 0 }
.top .alert span { flex: 1 }

.masthead { display: flex; gap: 0.25rem; align-items: center }
.masthead h1 { flex: 1; margin: 0; font-size: 1.7rem; font-weight: 600; letter-spacing: -0.01em }
.masthead button:not(:hover) { background: none; color: var(--muted-foreground) }
.hot { color: #ff8a5c }
.cold { color: #93a9ff }

/* The purse is outside the panel, so that it doesn't scroll away. */

.purse {
  grid-area: purse;
  display: flex;
  gap: 1rem;
  align-items: center;
  margin-bottom: 0.75rem;
  padding: 0.3rem 1rem;
  border: 1px solid var(--slate-edge);
  border-radius: 14px;
  background: var(--slate);
}

.purse p { display: grid; flex: 1; margin: 0; line-height: 1.3 }
.purse small, .purse dt { color: var(--muted-foreground); font-size: 0.75rem }
.purse .practice, .purse .questions dd { color: var(--gold) }
.purse dl { display: flex; gap: 1rem; margin: 0; text-align: center }
.purse dt, .purse dd { margin: 0; line-height: 1.15 }
.purse dd { font-size: 1.3rem; font-weight: 600; font-variant-numeric: tabular-nums }

/* While a tab shows its own hunt, the way to today's run is in the purse's place. */

.game > .today { grid-area: purse; margin-bottom: 0.75rem }
.today { background: #15323b; color: var(--gold) }
.today:hover { background: var(--slate-edge) }

/* The pond */

.basin {
  position: relative;
  grid-area: pond;
  align-self: center;
  border-radius: 50%;
  background: #0a1512;
  box-shadow: 0 0 0 1px #020a0d, 0 0 70px #2fc4b826;
}

.basin canvas { display: block; width: 100%; height: auto; aspect-ratio: 1; border-radius: 50% }
#pond { touch-action: none; cursor: grab; -webkit-tap-highlight-color: transparent }
#pond.aiming { cursor: pointer }
#surface { position: absolute; inset: 0; pointer-events: none }

/* The panel. Its padding leaves room for focus rings when it has to scroll. */

.panel {
  grid-area: panel;
  display: flex;
  flex-direction: column;
  gap: 0.75rem;
  min-height: 0;
  margin: -4px;
  padding: 4px;
  overflow-y: auto;
}

.standing h2 { font-size: 1.45rem; font-weight: 400 }
.standing b { color: var(--lit) }
.standing .gold { color: var(--gold) }
.standing p { min-height: 2lh; margin: 0.25rem 0 0 }

.actions { display: flex; gap: 0.5rem }
.actions button { flex: 1 1 auto; background: #15323b }
.actions button:hover { background: var(--slate-edge) }

.forecast, .catch {
  padding: 0.75rem 1rem;
  border: 1px solid var(--slate-edge);
  border-radius: 14px;
  background: var(--slate);
}

.mark { margin: 0 }
.mark b { color: var(--gold) }

/* The forecast's parts have fixed sizes, so that nothing jumps as the mouse crosses the pond. */
.forecast header { display: flex; gap: 0.75rem; align-items: center; height: 2.5rem }
.forecast header p { flex: 1; margin: 0; line-height: 1.25 }
.forecast header button { flex: none; width: 7.5rem; padding-inline: 0 }
.forecast header button:has(small) { flex-direction: column; gap: 0; height: 2.5rem; line-height: 1.15 }
.forecast header button small { color: inherit; font-weight: 700 }
.forecast header button.free { background: var(--gold); color: #3a2500 }
.forecast header button:disabled { background: var(--slate-edge); color: #c3d4d8; opacity: 1 }
.forecast small { display: block; color: var(--muted-foreground); font-size: 0.75rem }

.bars { display: flex; gap: 3px; justify-content: center; height: 5.75rem; margin: 0.25rem 0; padding: 0 }
.bars small { margin-inline: -0.5rem; font-size: 0.7rem }
.bars div { min-height: 2px; border-radius: 3px 3px 0 0 }

.bars li {
  display: flex;
  flex: 0 1 2.25rem;
  flex-direction: column;
  justify-content: end;
  min-width: 0;
  margin: 0;
  text-align: center;
}

.catch { display: grid; gap: 0.6rem }
.catch > * { margin: 0 }
.catch dl { display: grid; grid-template-columns: 3rem 1fr; gap: 0.35rem; align-items: center }
.catch dd { display: flex; flex-wrap: wrap; gap: 0.2rem; margin: 0 }
.catch .pad { width: 1.5rem; height: 1.5rem; font-size: 0.8rem }

/* This keeps clear of where the Ask button is, so that a double click can't press both. */
.catch.in-run button { justify-self: start }

.clues { flex: 1; min-height: 5rem; margin: 0; padding: 2px; list-style: none; overflow-y: auto }
.clues li { margin: 0 }
.tips { flex: 1; display: grid; align-content: start; gap: 0.6rem; margin: 0; padding: 0.5rem }
.tips li { display: flex; gap: 0.75rem; margin: 0; color: var(--muted-foreground) }
.tips svg { flex: none; margin-top: 0.15rem; color: var(--lit) }

.clue {
  display: grid;
  grid-template-columns: auto 1fr auto;
  gap: 0.75rem;
  align-items: center;
  width: 100%;
  padding: 0.25rem 0.5rem;
  border-radius: var(--radius);
  text-align: start;
}

.clue:hover { background: #ffffff12 }
.clue small { color: var(--muted-foreground); font-variant-numeric: tabular-nums }

.clue .price { padding: 0.05rem 0.4rem; border-radius: 1rem; background: var(--slate) }
.clue .price.free { background: var(--gold); color: #3a2500 }

.pad {
  display: grid;
  place-content: center;
  width: 1.75rem;
  height: 1.75rem;
  border-radius: 50%;
  color: #1a1030;
}

.route, .score { color: var(--muted-foreground); font-size: 0.8rem }
.score { margin: 0; text-align: center }

.ponds { display: flex; gap: 0.25rem }

.ponds button {
  display: grid;
  flex: 1;
  gap: 0;
  justify-content: center;
  padding: 0.4rem 0;
  border: 1px solid transparent;
  border-radius: var(--radius);
  color: var(--muted-foreground);
  text-align: center;
}

.ponds button:hover { background: #ffffff12 }
.ponds button[aria-pressed="true"] { border-color: #2b5a60; background: var(--slate); color: var(--lit) }

dialog { border-color: var(--slate-edge); background: var(--slate) }
.help { width: 38rem; max-width: calc(100vw - 1.5rem) }
.help h2 { outline: none }
.help h3 { color: var(--lit) }
.help p { color: inherit }
.help .shortcuts { columns: 13rem }

/* On a phone or an upright tablet, the panel goes under the pond. */
@media (max-width: 46rem), (orientation: portrait) {
  .game {
    display: flex;
    flex-direction: column;
    gap: 0.75rem;
    align-items: center;
    height: auto;
    min-height: 100dvh;
    padding: 0.5rem 0.75rem 1rem;
  }

  .masthead h1 { font-size: 1.4rem }
  .top, .purse, .game > .today { width: min(100%, 42rem); margin: 0 }
  .purse, .game > .today { position: sticky; top: 0; z-index: 1 }
  .game > .today { height: 2rem; margin-block: -0.25rem }
  .basin { width: min(100%, 42rem, 100svh - 6.25rem) }
  .purse + .basin { width: min(100%, 42rem, 100svh - 8rem) }
  .panel { flex: auto; width: calc(min(100%, 42rem) + 8px) }
  .clues { min-height: 0 }
}

/* A phone on its side has no height to spare, so the button goes beside the pond. */
@media (max-width: 46rem) and (min-aspect-ratio: 5 / 3) {
  .game > .today { align-self: end; width: auto; margin-block: 0 -2.75rem }
  .today + .basin { width: calc(100svh - 4rem) }
}

/* The name of today's run stays on one line, so that the pond doesn't move at midnight. */
@media (max-width: 23rem) {
  .purse { padding-inline: 0.75rem }
  .purse, .purse dl { gap: 0.5rem }
}

/* Here the mark's count may take a second line, and mustn't move the Ask button as it arrives. */
@media (max-width: 23rem) {
  .mark { min-height: 2lh }
}
