@import "stet/look";

@palette { color: #f2b134; gray: cool }

:root {
  --radius: 10px;
  --font-heading: "Iowan Old Style", "Palatino Linotype", Georgia, serif;
}

/* The field takes all the height that it can, and the panel sits beside it. */
.game {
  --panel-width: 21.5rem;
  --field-width: min(100vw - var(--panel-width) - 5rem, (100dvh - 5.5rem) * 1.25);
  box-sizing: border-box;
  display: grid;
  grid-template: "stage header" auto "stage panel" 1fr / var(--field-width) var(--panel-width);
  gap: 0.75rem 2rem;
  justify-content: center;
  min-height: 100dvh;
  max-width: none;
  margin: 0;
  padding: 1.25rem 1.5rem 0.75rem;
  color: #ece7da;
  background: #0b0e1c;
}

.game > header { grid-area: header; display: flex; align-items: center; gap: 0.25rem; }
.game h1 { margin: 0 auto 0 0; font-size: 1.6rem; }

.stage { grid-area: stage; position: relative; align-self: start; }
canvas { display: block; width: 100%; border-radius: 14px; background: #060812; box-shadow: 0 0 0 1px #ffffff1f; }
canvas { scroll-margin: 4rem; touch-action: none; user-select: none; -webkit-user-select: none; }

.panel { grid-area: panel; display: flex; flex-direction: column; gap: 1.1rem; min-width: 0; }
.panel :is(h2, p, ol, ul) { margin: 0; }
.lead { font: italic 1.15rem/1.45 var(--font-heading); }
.big { min-height: 3.25rem; font-size: 1.05rem; }

.how-to { display: grid; gap: 0.6rem; padding-left: 1.3rem; color: #b9bdd0; }
.how-to strong, .how-to ::marker { color: #ffd873; }

.allowance { display: grid; gap: 0.3rem; }
.pips { display: flex; gap: 0.4rem; }
.pips span { display: grid; place-items: center; width: 2.4rem; height: 2.4rem; border-radius: 50%; color: #2b1d00; background: #ffd873; transition: 0.3s; }
.pips .spent { color: #59607d; background: #ffffff10; }
.step-high { min-height: 4rem; gap: 0.75rem; touch-action: none; user-select: none; -webkit-user-select: none; }
.step-high.spent { color: #9aa0ba; background: #ffffff14; }

.caption { margin: 0.7rem 0 0; font: italic 1.15rem/1.4 var(--font-heading); text-align: center; opacity: 0.85; }

.remarks { position: absolute; inset: 0 0 auto; box-sizing: border-box; aspect-ratio: 5 / 4; display: flex; flex-direction: column; align-items: center; gap: 0.5rem; padding: 4%; pointer-events: none; }
.remarks.low { justify-content: end; }
.remarks p { margin: 0; font-size: clamp(0.9rem, 2vw, 1.3rem); }
.speech { padding: 0.45em 1em; border-radius: 1.2em 1.2em 1.2em 0.2em; color: #23180f; background: #ffe9df; animation: pop 0.25s ease-out; }
.thought { font-style: italic; color: #a9b2d6; }
@keyframes pop { from { scale: 0.6; rotate: -4deg; } }

.sleepers { display: grid; grid-template-columns: repeat(5, 1fr); gap: 0.7rem 0.2rem; padding: 0; list-style: none; font-size: 0.8rem; text-align: center; color: #9aa0ba; }
.sleepers li { margin: 0; }
.sleepers svg { display: block; width: 2.6rem; margin: 0 auto 0.2rem; opacity: 0.5; }
.sleepers path { fill: none; stroke: #161a2c; stroke-width: 2; stroke-linecap: round; }
.sleepers .awake { color: #ffb3a3; }
.sleepers .awake svg { opacity: 1; animation: pop 0.3s ease-out; }
