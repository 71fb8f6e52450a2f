@import "stet/look";

@palette { color: #a8432b; gray: warm }

:root {
  --font-heading: "Iowan Old Style", "Palatino Linotype", Palatino, Georgia, serif;
  --ink: #43301f;
  --faded-ink: #6f5a43;
  --paper: #f5ebd3;
  --sheet: #fffaec;
  --rule: #dcc9a0;
  --gold: #f6c945;
  --good: #47772f;
  --bad: #b5341f;
}

body { background: var(--paper); color: var(--ink) }

.page { padding: 0 16px 12px }

.masthead { display: flex; flex-wrap: wrap; align-items: center; gap: 4px 24px; padding: 10px 0 }
.masthead h1 { font-size: 1.6rem }
.purse strong { font: 700 1.5rem var(--font-heading); font-variant-numeric: tabular-nums lining-nums }

/* The picture */

.green {
  display: block;
  width: 100%;
  stroke: var(--ink);
  stroke-width: 1.6;
  stroke-linecap: round;
  stroke-linejoin: round;
  user-select: none;
}

.green text { stroke: none; text-anchor: middle }
.beat-number { font: 700 15px var(--font-heading); fill: #a58a4e }
.belt { stroke: #d9a465; stroke-width: 2.5; stroke-dasharray: 4 8 }
.sign { fill: var(--gold) }
.idle .sign { fill: var(--sheet) }
.sign-words { font: 600 14px var(--font-sans); fill: var(--ink) }

.green .caption {
  font: 600 15px var(--font-sans);
  fill: var(--ink);
  stroke: #e9f0cb;
  stroke-width: 4;
  paint-order: stroke;
}

.takings { fill: var(--gold); stroke: #86600d }

@media (prefers-reduced-motion: no-preference) {
  .takings { animation: rise 1s ease-out infinite }
}

@keyframes rise {
  60% { opacity: 1 }
  to { translate: 0 -34px; opacity: 0 }
}
