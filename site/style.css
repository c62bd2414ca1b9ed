@import "stet/look";

@palette { color: #f2b134; gray: cool }

:root {
  --radius: 10px;
  --font-size: 15px;
  --font-heading: "Iowan Old Style", "Palatino Linotype", Georgia, serif;
}

/* The field takes all the height that it can, and the panel sits beside it. */
.game {
  --panel-width: 21.5rem;
  --gutters: 5rem;
  --field-width: min(100vw - var(--panel-width) - var(--gutters), (100dvh - 5.5rem) * 1.25);
  box-sizing: border-box;
  display: grid;
  grid-template: "stage header" auto "stage panel" 1fr / var(--field-width) var(--panel-width);
  gap: 0.75rem 2rem;
  justify-content: center;
  min-height: 100dvh;
  max-width: none;
  margin: 0;
  padding: 1.25rem 1.5rem 0.75rem;
  color: #ece7da;
  background: #0b0e1c;
}

.game.light { color: #33291c; background: #fbf1dc; transition: background-color 1.2s, color 0.4s; }

.game > header { grid-area: header; display: flex; align-items: center; gap: 0.25rem; }
.game h1 { margin: 0 auto 0 0; font-size: 1.6rem; }

.stage { grid-area: stage; position: sticky; top: 1.25rem; align-self: start; }
canvas { display: block; width: 100%; border-radius: 14px; background: #060812; box-shadow: 0 0 0 1px #ffffff2b; }
canvas, .step-high, .seen-enough { touch-action: none; user-select: none; -webkit-user-select: none; }

.panel { grid-area: panel; display: flex; flex-direction: column; gap: 1.1rem; min-width: 0; }
.panel :is(h2, p, ol, ul) { margin: 0; }
.lead { font: 1.15rem/1.4 var(--font-heading); }
.big { min-height: 3.25rem; gap: 0.6rem; font-size: 1.05rem; white-space: normal; }

.how-to { display: grid; gap: 0.6rem; padding-left: 1.3rem; color: #b9bdd0; }
.how-to strong, .how-to ::marker { color: #ffd873; }

/* The button is no taller than the two lines beside it, so nothing moves when it goes. */
.allowance { display: grid; grid-template-columns: max-content 1fr; gap: 0.3rem 0.4rem; }
.allowance :is(h2, p) { grid-column: 1; }
.seen-enough { grid-area: 1 / 2 / 3; justify-self: end; gap: 0.4rem; padding: 0 0.6rem; line-height: 1.15; white-space: normal; }
.pips { grid-column: 1 / -1; display: flex; gap: 0.4rem; }
.pips span { display: grid; place-items: center; width: 2.4rem; height: 2.4rem; border-radius: 50%; color: #2b1d00; background: #ffd873; transition: 0.3s; }
.pips .spent { color: #59607d; background: #ffffff10; }
.step-high { min-height: 4rem; }
.step-high.spent { color: #9aa0ba; background: #ffffff14; }

.question { gap: 0.5rem; }
.question h2 { font-size: 1.1rem; line-height: 1.25; outline: none; }
.question p { color: #b9bdd0; }
.replies { display: grid; gap: 0.4rem; }

.caption { margin: 0.7rem 0 0; font: italic 1.15rem/1.4 var(--font-heading); text-align: center; opacity: 0.85; }

.remarks { position: absolute; inset: 0 0 auto; box-sizing: border-box; aspect-ratio: 5 / 4; display: flex; flex-direction: column; align-items: center; gap: 0.5rem; padding: 4%; pointer-events: none; }
.remarks.low { justify-content: end; }
.remarks p { margin: 0; font-size: clamp(0.9rem, 2vw, 1.3rem); }
.speech { padding: 0.45em 1em; border-radius: 1.2em 1.2em 1.2em 0.2em; color: #23180f; background: #ffe9df; animation: pop 0.25s ease-out; }
.thought { font-style: italic; color: #a9b2d6; }
@keyframes pop { from { scale: 0.6; rotate: -4deg; } }

.sleepers { display: grid; grid-template-columns: repeat(5, 1fr); gap: 0.7rem 0.2rem; padding: 0; list-style: none; font-size: 0.8rem; text-align: center; color: #9aa0ba; }
.sleepers li { margin: 0; }
.sleepers svg { display: block; width: 2.6rem; margin: 0 auto 0.2rem; opacity: 0.5; }
.sleepers path { fill: none; stroke: #161a2c; stroke-width: 2; stroke-linecap: round; }
.sleepers .awake { color: #ffb3a3; }
.sleepers .awake svg { opacity: 1; animation: pop 0.3s ease-out; }

.stars { display: inline-flex; gap: 0.1em; }
.stars span { display: flex; opacity: 0.3; }
.stars .earned { color: #e09a0b; opacity: 1; }
.stars .earned svg { fill: currentColor; }

.light .panel { gap: 0.9rem; animation: dawn 1.2s ease-in; }
@keyframes dawn { from { opacity: 0; } }
.verdict { display: grid; gap: 0.2rem; outline: none; }
.verdict h2 { font: bold 1.75rem/1.15 var(--font-heading); }
.eyebrow { display: flex; justify-content: space-between; align-items: center; color: #75644a; }
.eyebrow .stars { font-size: 1.35rem; }

/* Each figure has the symbol that stands for it on the map. */
.tally { display: grid; grid-template-columns: auto auto; gap: 0.5rem 0.6rem; padding: 0; list-style: none; }
.tally li { display: flex; align-items: center; gap: 0.45rem; margin: 0; }
.tally li::before { content: ""; flex: none; box-sizing: border-box; width: 1.25rem; height: 1.25rem; border-radius: 50%; }
.tally .trip::before { background: #e03127; clip-path: polygon(50% 0, 61% 25%, 85% 15%, 75% 39%, 100% 50%, 75% 61%, 85% 85%, 61% 75%, 50% 100%, 39% 75%, 15% 85%, 25% 61%, 0 50%, 25% 39%, 15% 15%, 39% 25%); }
.tally .near-miss::before { border: 4px solid #ff8c1a; }
.tally .cleared::before { background: #ffe066; border: 1px solid #c9a416; }
.tally .needless::before { background: #b98af5; }

.memory { display: grid; gap: 0.2rem; padding: 0.8rem 1rem; border-radius: var(--radius); background: #fffaf0; box-shadow: 0 1px 3px #6b4e1a26; }
.memory h3 { margin: 0; font-size: 1.1rem; color: #1659c9; }
.gauge { position: relative; height: 1.7rem; margin-top: 0.4rem; background: linear-gradient(#33291c 0 0) center / 3px 100% no-repeat, linear-gradient(#d9ccb2 0 0) center / 100% 2px no-repeat; }
.gauge i { position: absolute; top: 50%; width: 0.9rem; height: 0.9rem; translate: -50% -50%; border-radius: 50%; background: #1659c9d0; }
.gauge-words { display: flex; justify-content: space-between; font-size: 0.78rem; color: #75644a; }
.memory small { margin-top: 0.2rem; color: #75644a; }

.week { display: grid; gap: 0.65rem; }
.week p { display: flex; justify-content: space-between; gap: 0.5rem; font-size: 0.85rem; opacity: 0.8; }
.nights { display: grid; grid-template-columns: repeat(7, 1fr); gap: 0.2rem; }
.nights button { display: grid; justify-items: center; gap: 0.1rem; min-width: 0; padding: 0.4rem 0; border-radius: 8px; font-size: 0.85rem; background: light-dark(#6b4e1a14, #ffffff0d); }
.nights button:hover { background: light-dark(#6b4e1a26, #ffffff1f); }
.nights [aria-pressed="true"] { font-weight: bold; box-shadow: inset 0 0 0 2px #f2b134; }
.nights .stars svg { width: min(0.7rem, 100%); height: 0.7rem; }

.extras { display: flex; flex-wrap: wrap; justify-content: space-between; align-items: center; gap: 0.5rem; }

/* A small phone that's held sideways has no room under the field, so the panel gets thinner. */
@media (max-width: 48rem) {
  .game {
    --panel-width: max(15rem, 45vw);
    --gutters: 2.5rem;
    column-gap: 1rem;
    padding-inline: 0.75rem;
  }

  .seen-enough kbd { display: none; }
}

/* On an upright screen the panel goes under the field, with the big button near a thumb. */
@media (max-aspect-ratio: 1 / 1) {
  .game {
    grid-template: "header" auto "stage" auto "panel" 1fr / min(100%, 72dvh);
    gap: 0.5rem;
    padding: 0.5rem 0.4rem 1.5rem;
  }

  .game > header, .panel { padding-inline: 0.6rem; }
  .game h1 { font-size: 1.35rem; }

  /* On a short screen the field shrinks, to leave room for the big button. */
  .stage { position: relative; top: 0; justify-self: center; width: min(100%, (100dvh - 16rem) * 1.25); }
  .caption { margin-top: 0.4rem; font-size: 0.95rem; }
  .step-high { min-height: 5.5rem; }

  /* A question's buttons share a row, to leave room under them for the hint or a notice. */
  .question h2 { font-size: 1rem; }
  .replies { grid-template-columns: 1fr 1fr; }
  .replies .big { min-height: 2.75rem; padding-inline: 0.25rem; font-size: 1rem; }
  .replies kbd { display: none; }
}

@media (hover: none) {
  :is(.big, .seen-enough) kbd { display: none; }
}

@media (prefers-reduced-motion: reduce) {
  .speech, .sleepers .awake svg { animation: none; }
}
