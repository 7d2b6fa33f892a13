@import "stet/look";

@palette { color: #1f5673; gray: warm }

:root {
  --font-heading: "Iowan Old Style", "Palatino Linotype", Palatino, Georgia, "Liberation Serif", serif;
  --font-size: 14px;
  --radius: 7px;
  --ink: #22384a;
  --faint-ink: #5b6872;
  --paper: #fbf5e4;
  --rule: #dccfa9;
  --night: #16303f;
  --duck: #ffd23e;
  --red-ink: #c2382b;

  /* paint/strokes.stet has the same three colors. */
  --wind: #d2601a;
  --surface: #087f8c;
  --deep: #5b3fb0;
}

html, body { background: var(--night) }
canvas { display: block; width: 100% }

/* The desk is only as wide as lets the chart and its instruments fit the window's height. */
.desk { max-width: max(1130px, (100dvh - 69px) / 0.8467 + 422px); margin: 0 auto; padding: 0 14px 14px; color: var(--ink); background: none }
.masthead { display: flex; align-items: center; gap: 8px 14px; min-height: 54px; color: var(--paper) }
.masthead hgroup { display: block; padding-left: 48px; background: url(/duck.svg) left center / 40px no-repeat }
.masthead h1 { margin: 0; font-size: 22px; line-height: 1.1; color: inherit }
.masthead hgroup p { margin: 0; font: italic 14px/1.1 var(--font-heading); color: #b9cbd6 }

.chart-table { background: var(--paper); border-radius: 10px; overflow: hidden }
.chart { container-type: inline-size }
.sheets { display: grid; width: 100cqw; background: #c5e2e0 }
.sheets canvas { grid-area: 1 / 1 }

/* On a small chart the zoom buttons would cover the coast, so they get a strip of sand below it. */
@media (max-width: 1100px), (height < 520px) {
  .chart { padding-bottom: 40px; background: #efdfb4 }
}

main { display: grid; grid-template-columns: minmax(0, 1fr) 380px; gap: 14px; align-items: start }

/* The cabin stays in sight, and scrolls by itself, so that a tie and the course can be seen together. */
.cabin { position: sticky; top: 14px; display: flex; flex-direction: column; height: calc(100dvh - 68px); background: var(--paper); border-radius: 10px; overflow: hidden }
.cabin .scroll { flex: 1; min-height: 0; overflow-y: auto; padding: 10px 12px }

.tint-wind { --tint: var(--wind) }
.tint-surface { --tint: var(--surface) }
.tint-deep { --tint: var(--deep) }
.layers { background: #eadfbf }
.layers button { height: 26px; min-height: 0; padding: 0 9px; gap: 5px; font-size: 12.5px }
.layers button[class]::before { content: ""; width: 9px; height: 9px; border-radius: 50%; background: var(--tint) }

.tools { display: flex; gap: 2px }
.tool { border-color: transparent; background: none; box-shadow: none; color: var(--paper) }
.tool:hover { background: #ffffff22 }

.leaflet { width: min(660px, 94vw); max-width: none; background: var(--paper); color: var(--ink) }
.leaflet.broad { width: min(1140px, 94vw) }
.leaflet > header { display: flex; flex-direction: row; align-items: center; justify-content: space-between }
.leaflet h2 { margin: 0; font: 700 24px/1.2 var(--font-heading) }

/* Toasts keep clear of the launch button. */
.toasts { --toasts-inset: 66px auto auto 26px }

/* Where the masthead's row is tight, the title takes two lines. */
@media (900px < width <= 1040px) and (height >= 520px) {
  .masthead hgroup p { display: none }
  .tool { padding-inline: 8px }
}

/* A window that's too narrow or too low for the cabin has one column, with the helm at the bottom. The chart
   stays at the top if the window is tall, and that leaves 200 pixels for the rest to scroll between. */
@media (max-width: 900px), (height < 520px) {
  .desk { max-width: 680px; padding: 0 }
  .masthead { flex-wrap: wrap; justify-content: space-between; gap: 8px 4px; padding: 8px 10px 2px }
  .tool { padding-inline: 8px }
  main { display: flex; flex-direction: column; align-items: stretch; gap: 0; background: var(--paper) }
  .chart-table, .cabin { display: contents }
  .cabin .scroll { flex: none; overflow: visible }
  .instruments { order: 1 }
  .helm { order: 2; position: sticky; bottom: 0; z-index: 2 }
}
@media (max-width: 900px) and (min-height: max(150vw, 64vw + 335px)) {
  .chart { position: sticky; top: 0; z-index: 2 }
}
@media (max-width: 600px) {
  .masthead h1 { font-size: 18px }
  .masthead hgroup { padding-left: 38px; background-size: 32px }
  .tool { gap: 0; font-size: 0 }
  .tool svg { width: 19px; height: 19px }
}
