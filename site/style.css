@import "stet/look";

@palette { color: #a8432b; gray: warm }

:root {
  --font-heading: "Iowan Old Style", "Palatino Linotype", Palatino, Georgia, serif;
  --ink: #43301f;
  --faded-ink: #6f5a43;
  --paper: #f5ebd3;
  --sheet: #fffaec;
  --rule: #dcc9a0;
  --gold: #f6c945;
  --good: #47772f;
  --bad: #b5341f;
}

body { background: var(--paper); color: var(--ink) }

.page { min-height: 100dvh; padding: 0 16px 12px; background: var(--paper); color: var(--ink) }

:is(.masthead, main) :is(h1, h2, h3, p, dd) { margin-block: 0 }

main, .desk { display: flex; flex-direction: column; gap: 8px }

.yard { border: 2px solid var(--ink); border-radius: 14px; background: var(--sheet); overflow: hidden }
.desk > * { padding: 6px 14px; border: 1px solid var(--rule); border-radius: 12px; background: var(--sheet) }
.desk { font-variant-numeric: tabular-nums }
.desk small { color: var(--faded-ink); font-size: .78rem }
.desk :is(h2, h3) { font-family: var(--font-heading) }
.desk h2 { font-size: 1.2rem }

.masthead { display: flex; flex-wrap: wrap; align-items: baseline; gap: 4px 28px; padding: 10px 0 }
.masthead h1 { font-size: 1.6rem }
.commands { display: flex; align-self: center; margin-left: auto }
.masthead strong { color: var(--ink); font: 700 1.5rem var(--font-heading); font-variant-numeric: tabular-nums lining-nums }

/* The picture */

.green {
  display: block;
  width: 100%;
  stroke: var(--ink);
  stroke-width: 1.6;
  stroke-linecap: round;
  stroke-linejoin: round;
  user-select: none;
}

/* These sit below the picture, in the prospect's margin, so they cover none of it at any zoom. */
.yard .zoomable-buttons { inset: 100% auto auto 6px; margin-top: 3px; scale: .8; transform-origin: 0 0 }

/* The boxes that Zoomable puts round the picture would otherwise shrink to fit it. */
.yard :has(.green) { width: 100% }

[role=application]:focus-visible { outline: 3px solid #1f6fa8; outline-offset: -3px }

.green text { stroke: none; text-anchor: middle }
.beat-number { font: 700 15px var(--font-heading); fill: #a58a4e }
.belt { stroke: #d9a465; stroke-width: 2.5; stroke-dasharray: 4 8 }
.sign { fill: var(--gold) }
.idle .sign { fill: var(--sheet) }
.sign-words { font: 600 15px var(--font-sans); fill: var(--ink) }
.large-sign { display: none; font: 700 35px var(--font-sans); fill: var(--ink) }

.green .caption {
  font: 600 15px var(--font-sans);
  fill: var(--ink);
  stroke: #e9f0cb;
  stroke-width: 4;
  paint-order: stroke;
}

.takings { fill: var(--gold); stroke: #86600d }

@media (prefers-reduced-motion: no-preference) {
  .takings { animation: rise 1s ease-out infinite }
}

@keyframes rise {
  60% { opacity: 1 }
  to { translate: 0 -34px; opacity: 0 }
}

.ghost-part { opacity: .8; pointer-events: none }
.halo { fill: #fff3; stroke: #fff; stroke-width: 2.5; stroke-dasharray: 6 6 }
.refused .halo, .halo.sold { fill: #d8402680; stroke: var(--bad) }
.lifted { fill: #fff6; stroke: #1f6fa8; stroke-width: 7 }
.move-line { stroke: #1f6fa8; stroke-width: 4; stroke-dasharray: 2 10 }
.bridge { fill: #fffc; stroke: #1f6fa8; stroke-width: 4 }

/* The tray */

.prospect { min-height: 2rem; padding: 5px 12px 5px 96px; border-block: 1px solid var(--rule); text-align: center }
.prospect.refused { color: var(--bad); font-weight: 600 }

.tray { display: grid; grid-template-columns: repeat(auto-fit, minmax(52px, 1fr)); gap: 4px; padding: 6px }
.tray button { border: 2px solid transparent; border-radius: 9px; font-size: .8rem; text-align: center }
.tray button:hover { background: var(--paper) }
.tray button[aria-pressed=true] { border-color: var(--ink); background: #fbe7a6 }
.materials { display: grid; gap: 4px }
.materials button { display: block; background: var(--paper); font-weight: 600 }
.materials .oak[aria-pressed=true] { background: #e3b584 }
.slot { display: grid; align-content: center; justify-items: center; gap: 0; padding: 3px 0; line-height: 1.25; white-space: nowrap }
.slot svg { width: 44px; height: 44px; stroke-width: 1.2 }

.price { color: var(--faded-ink); font-weight: 600; white-space: nowrap }
.price.dear { color: var(--bad) }

.price::before {
  content: "";
  display: inline-block;
  width: .8em;
  height: .8em;
  margin-right: .25em;
  border: 1px solid #86600d;
  border-radius: 50%;
  background: var(--gold);
}

/* The gauges. Their scale ends at 150%, so the donkey's limit is two thirds of the way along. */

.donkey-gauge { display: grid; grid-template-columns: 1fr auto; align-items: baseline; gap: 2px 4px }
.strain-bar, .strain { grid-column: 1 / -1 }
.strain-bar, .column { position: relative; display: flex; overflow: hidden; border-radius: 4px; background: var(--paper) }
.strain-bar { height: 12px }
.column { flex-direction: column-reverse; height: 34px }
.strain-bar::after, .column::after { content: ""; position: absolute; background: var(--ink) }
.strain-bar::after { inset: 0 auto 0 66.7%; width: 2px }
.column::after { inset: auto 0 66.7%; height: 1.5px }
.by-friction, .by-machines { flex: none; transition: width .3s, height .3s }
.by-friction { background: #a39b8d }
.by-machines { background: #7da653 }
.over .by-machines { background: #d8553d }

.beat-chart, .machine { display: grid; grid-template-columns: minmax(0, 1fr) 200px; align-items: center; gap: 0 12px }
.beat-chart { position: sticky; top: -6px; z-index: 1; padding: 3px 0 5px; line-height: 1.3; background: var(--sheet) }
.beats { display: grid; grid-template-columns: repeat(6, minmax(0, 1fr)); gap: 3px; margin: 0; padding: 0; list-style: none }
.beat-load { display: block; font-size: .72rem; text-align: center }
.beats .over { color: var(--bad); font-weight: 600 }
.now > .column { box-shadow: 0 0 0 2px var(--ink) }

/* The machines */

.machines { margin: 0; padding: 0; list-style: none }
.machine, .offer { margin: 0; padding: clamp(3px, (100dvh - 740px) / 20, 7px) 0; border-top: 1px solid var(--rule); line-height: 1.3 }
.machines header { display: flex; grid-column: 1 / -1; align-items: center; justify-content: space-between; gap: 8px }
.machines h3 { font-size: 1.05rem; overflow-wrap: anywhere }
.unconnected { color: var(--faded-ink) }
.income { color: var(--faded-ink); font-size: .82rem; text-align: right; white-space: nowrap }
.income strong { color: var(--ink) }
.wants { grid-column: 1 / -1 }

.dial {
  position: relative;
  height: 8px;
  margin: 8px 0;
  border-radius: 4px;
  background: linear-gradient(90deg, #e3a08e, #efd98a 33%, #5d9a3c 46% 54%, #efd98a 67%, #e3a08e);
}

.speed small { display: block; white-space: nowrap }
.needle { position: absolute; top: -4px; width: 4px; height: 16px; margin-left: -2px; border-radius: 2px; background: var(--ink); transition: left .1s linear }

.coupling { display: flex; flex-wrap: wrap; grid-column: 2; align-items: center; justify-content: end; gap: 0 10px; outline: none }
.coupling > small { display: flex; justify-content: space-between; width: 100% }
.coupling button.small { height: 24px; min-height: 0; padding-block: 0 }
.coupling .link { font-size: inherit }
.coupling .beats { width: 100% }
.lobe { display: block; height: 24px; border: 1px solid var(--rule); border-radius: 13px 13px 4px 4px; color: var(--faded-ink); font-size: .8rem; text-align: center }
.lobe[aria-pressed=true] { border-color: #86600d; background: var(--gold); color: var(--ink); font-weight: 700 }
.lobe.now { box-shadow: 0 0 0 1.5px var(--ink) }

.offer { display: grid; grid-template-columns: minmax(0, 1fr) auto; align-items: center; gap: 0 8px; outline: none }
.offer:first-child { border-top: none }
.offer header { min-height: 28px }
.offer .figures { grid-column: 1 / -1 }
.offer .link { font-size: .78rem }
.locked { font-style: italic }

/* The millwright. His line keeps its height, so that the green doesn't move under the pointer. */

.millwright { display: flex; align-items: center; gap: 12px; min-height: 58px; padding: 4px 14px; border-bottom: 1px solid var(--rule); font-size: .95rem; line-height: 1.35 }
.millwright svg { flex: none; width: 44px; height: 44px; border-radius: 50%; background: #c4d694; stroke: var(--ink); stroke-linecap: round; stroke-linejoin: round }
.festive { background: #fbe7a6 }
.beacon { fill: none; stroke: #1f6fa8; stroke-width: 4 }

@media (prefers-reduced-motion: no-preference) {
  .beacon, .bridge { animation: beckon .7s ease-in-out infinite alternate }
  .green:has(.bunting) .villager { animation: hop .3s ease-out infinite alternate }
}

@keyframes beckon { to { stroke-width: 8 } }
@keyframes hop { to { translate: 0 -6px } }

/* The ledger */

.books [role=tablist] { margin-top: -6px }
.books [role=tabpanel] { margin: 0; padding: 0 }
.ledger { font-size: .85rem }
.ledger tr { --row-background: var(--sheet) }
.desk .ledger h2 { margin: 14px 0 6px }
.ledger :is(th, td) { padding-inline: 4px; font-size: .8rem }
.energy { display: block }
.energy div { display: flex; justify-content: space-between; padding: 3px 0 }
.energy div:last-child { border-top: 3px double var(--ink); font-weight: 700 }
.energy dt { color: inherit; font-weight: inherit }

/* The charters. The panel is below the machines, so that they stay put when its words change. */

.standing { display: flex; flex-wrap: wrap; align-items: center; gap: 0 10px }
.standing small { width: 100%; line-height: 1.35 }
.standing .shortfalls { color: var(--bad) }
.spell { margin-left: auto; font-weight: 600 }
.seals { display: flex; gap: .25em }
.seals > span { width: .9em; height: .9em; border: 1.5px dotted var(--faded-ink); border-radius: 50% }
.seals > .won { border: .15em double var(--gold); background: var(--bad); outline: 1px solid var(--bad) }

dialog.proclamation { width: min(34rem, 100vw - 2rem); max-width: none; border: 6px double #86600d; background: var(--sheet); color: var(--ink); text-align: center }
.festival { display: block; margin-bottom: 16px; border-radius: 8px; stroke: var(--ink); stroke-width: 1.4; stroke-linecap: round; stroke-linejoin: round }
.proclamation h2 { margin: 10px 0; font: 700 1.7rem var(--font-heading); outline: none }
.proclamation .toasts { text-align: start }
.proclamation p { margin: 0 0 16px }
.proclamation .seals { justify-content: center; font-size: 1.8rem }

@media (prefers-reduced-motion: no-preference) {
  .burst { animation: burst 2.4s ease-out infinite }
  .festival .villager { animation: hop .3s ease-out infinite alternate }
}

/* Standing still, they would only hide the town. */
@media (prefers-reduced-motion: reduce) {
  .green .fireworks { display: none }
}

@keyframes burst {
  from { scale: 0 }
  40% { scale: 1; opacity: 1 }
  70%, to { scale: 1.15; opacity: 0 }
}

/* The handbook */

dialog.help { width: min(58rem, 100vw - 2rem); max-width: none; background: var(--sheet); color: var(--ink) }
.help :is(h2, h3) { font-family: var(--font-heading); outline: none }
.help h2 { font-size: 1.5rem }
.help h3 { font-size: 1.1rem }
.topics { display: grid; grid-template-columns: repeat(auto-fit, minmax(14rem, 1fr)); gap: 14px 28px }
.help .shortcuts { display: block; columns: 13rem; column-gap: 28px }

/* On a wide screen, the green is as large as the window's height allows, with the desk beside it. */
@media (min-width: 1000px) {
  .page {
    --above-and-below: 254px;
    --beside: 394px;
    display: grid;
    grid-template-columns: minmax(0, max(1080px, (100dvh - var(--above-and-below)) * 1200 / 780 + var(--beside)));
    place-content: start center;
  }

  main { display: grid; grid-template-columns: minmax(0, 1fr) 380px; gap: 14px }
  .yard { align-self: start }

  /* The desk takes the height of the window, as far as all seven machines need it. */
  .desk { contain: size; min-height: min(100dvh - 64px, 800px) }
  .books { flex: 1; overflow-y: auto }
  .toasts { --toasts-inset: auto 1rem 6rem auto }
}

/* On one that's short for its width, the tray stands beside the green too. */
@media (min-width: 1200px) and (max-height: 820px) and (min-aspect-ratio: 9 / 5) {
  .page { --above-and-below: 160px; --beside: 544px }
  .yard { display: grid; grid-template-columns: 150px minmax(0, 1fr) }
  .millwright { grid-column: 1 / -1 }
  .tray { grid-row: 2 / 4; border-right: 1px solid var(--rule) }
  .slot { padding: 0 }
  .slot svg { width: 35px; height: 35px }
  .materials { grid-column: 1 / -1; grid-auto-flow: column; min-height: 32px }
}

@media (max-width: 700px) {
  .page { padding-inline: 8px }
  .masthead { gap: 0 14px }
  .masthead h1 { font-size: 1.2rem }
  .masthead p { order: 1 }
  .commands { margin-left: -14px; flex: 1; justify-content: end }
  .millwright { min-height: 92px; padding-inline: 8px; font-size: .85rem }
  .prospect { min-height: 4.2rem; padding-right: 6px; font-size: .85rem; line-height: 1.35 }
  .standing { order: -1; min-height: 84px; align-content: start }
  .lobe, .coupling button.small { height: 30px }
  .machine, .offer { padding: 6px 0 }

  /* The green is under a third of its size here, until it's zoomed in on. */
  .green:not(.zoomed) .small-sign { display: none }
  .green:not(.zoomed) .large-sign { display: inline }
  .green:not(.zoomed) .caption { font-size: 22px; stroke-width: 6 }
  .green:not(.zoomed) .shaft-price { text-anchor: start; translate: -50px 0 }
  .green:not(.zoomed) .shaft-price.left { text-anchor: end; translate: 50px 0 }
}

/* There's no room here for a dial's speed and its words on one line. */
@media (max-width: 400px) {
  .verdict { display: block }
}
