@import "stet/look";

@palette { color: #f2b134; gray: cool }

:root {
  --radius: 10px;
  --font-heading: "Iowan Old Style", "Palatino Linotype", Georgia, serif;
}

/* The field takes all the height that it can, and the panel sits beside it. */
.game {
  --panel-width: 21.5rem;
  --field-width: min(100vw - var(--panel-width) - 5rem, (100dvh - 5.5rem) * 1.25);
  box-sizing: border-box;
  display: grid;
  grid-template: "stage header" auto "stage panel" 1fr / var(--field-width) var(--panel-width);
  gap: 0.75rem 2rem;
  justify-content: center;
  min-height: 100dvh;
  max-width: none;
  margin: 0;
  padding: 1.25rem 1.5rem 0.75rem;
  color: #ece7da;
  background: #0b0e1c;
}

.game > header { grid-area: header; display: flex; align-items: center; gap: 0.25rem; }
.game h1 { margin: 0 auto 0 0; font-size: 1.6rem; }

.stage { grid-area: stage; }
canvas { display: block; width: 100%; border-radius: 14px; background: #060812; box-shadow: 0 0 0 1px #ffffff1f; }
