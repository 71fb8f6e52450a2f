@import "stet/look";

@palette { color: #a8432b; gray: warm }

:root {
  --font-heading: "Iowan Old Style", "Palatino Linotype", Palatino, Georgia, serif;
  --ink: #43301f;
  --faded-ink: #6f5a43;
  --paper: #f5ebd3;
  --sheet: #fffaec;
  --rule: #dcc9a0;
  --gold: #f6c945;
  --good: #47772f;
  --bad: #b5341f;
}

body { background: var(--paper); color: var(--ink) }

.page { min-height: 100dvh; padding: 0 16px 12px; background: var(--paper); color: var(--ink) }

.yard { border: 2px solid var(--ink); border-radius: 14px; background: var(--sheet); overflow: hidden }

.masthead { display: flex; flex-wrap: wrap; align-items: center; gap: 4px 24px; padding: 10px 0 }
.masthead h1 { font-size: 1.6rem }
.commands { display: flex; margin-left: auto }
.purse strong { font: 700 1.5rem var(--font-heading); font-variant-numeric: tabular-nums lining-nums }

/* The picture */

.green {
  display: block;
  width: 100%;
  stroke: var(--ink);
  stroke-width: 1.6;
  stroke-linecap: round;
  stroke-linejoin: round;
  user-select: none;
}

.green text { stroke: none; text-anchor: middle }
.beat-number { font: 700 15px var(--font-heading); fill: #a58a4e }
.belt { stroke: #d9a465; stroke-width: 2.5; stroke-dasharray: 4 8 }
.sign { fill: var(--gold) }
.idle .sign { fill: var(--sheet) }
.sign-words { font: 600 14px var(--font-sans); fill: var(--ink) }

.green .caption {
  font: 600 15px var(--font-sans);
  fill: var(--ink);
  stroke: #e9f0cb;
  stroke-width: 4;
  paint-order: stroke;
}

.takings { fill: var(--gold); stroke: #86600d }

@media (prefers-reduced-motion: no-preference) {
  .takings { animation: rise 1s ease-out infinite }
}

@keyframes rise {
  60% { opacity: 1 }
  to { translate: 0 -34px; opacity: 0 }
}

.ghost-part { opacity: .8; pointer-events: none }
.halo { fill: #fff3; stroke: #fff; stroke-width: 2.5; stroke-dasharray: 6 6 }
.refused .halo, .halo.sold { fill: #d8402680; stroke: var(--bad) }
.bridge { fill: #fffc; stroke: #1f6fa8; stroke-width: 4 }

/* The tray */

.prospect { min-height: 2rem; padding: 5px 12px; border-block: 1px solid var(--rule); text-align: center }
.prospect.refused { color: var(--bad); font-weight: 600 }

.tray { display: grid; grid-template-columns: repeat(auto-fit, minmax(52px, 1fr)); gap: 4px; padding: 6px }
.tray button { border: 2px solid transparent; border-radius: 9px; font-size: .8rem; text-align: center }
.tray button:hover { background: var(--paper) }
.tray button[aria-pressed=true] { border-color: var(--ink); background: #fbe7a6 }
.materials { display: grid; gap: 4px }
.materials button { display: block; background: var(--paper); font-weight: 600 }
.materials .oak[aria-pressed=true] { background: #e3b584 }
.slot { display: grid; justify-items: center; gap: 0; padding: 3px 0; line-height: 1.25; white-space: nowrap }
.slot svg { width: 44px; height: 44px; stroke-width: 1.2 }

.price { color: var(--faded-ink); font-weight: 600; white-space: nowrap }
.price.dear { color: var(--bad) }

.price::before {
  content: "";
  display: inline-block;
  width: .8em;
  height: .8em;
  margin-right: .25em;
  border: 1px solid #86600d;
  border-radius: 50%;
  background: var(--gold);
}
