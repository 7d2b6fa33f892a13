@import "stet/look";

@palette { color: #1f5673; gray: warm }

:root {
  --font-heading: "Iowan Old Style", "Palatino Linotype", Palatino, Georgia, "Liberation Serif", serif;
  --font-size: 14px;
  --radius: 7px;
  --ink: #22384a;
  --faint-ink: #5b6872;
  --paper: #fbf5e4;
  --rule: #dccfa9;
  --night: #16303f;
  --duck: #ffd23e;
  --red-ink: #c2382b;

  /* paint/strokes.stet has the same three colors. */
  --wind: #d2601a;
  --surface: #087f8c;
  --deep: #5b3fb0;
}

html, body { background: var(--night) }
canvas { display: block; width: 100% }

.desk { color: var(--ink); background: none }
.masthead { display: flex; align-items: center; gap: 8px 14px; min-height: var(--masthead-height); color: var(--paper) }
.masthead hgroup { display: block; padding-left: 48px; background: url(/duck.svg) left center / 40px no-repeat }
.masthead h1 { margin: 0; font-size: 22px; line-height: 1.1; color: inherit }
.masthead hgroup p { margin: 0; font: italic 14px/1.1 var(--font-heading); color: #b9cbd6 }

.chart-table { background: var(--paper); border-radius: 10px; overflow: hidden }
.chart { container-type: inline-size }
.sheets { display: grid; width: 100cqw; background: #c5e2e0 }
.sheets canvas { grid-area: 1 / 1 }

.cabin { background: var(--paper); border-radius: 10px; overflow: hidden }

.tint-wind { --tint: var(--wind) }
.tint-surface { --tint: var(--surface) }
.tint-deep { --tint: var(--deep) }
.layers { background: #eadfbf }
.layers button { height: 26px; min-height: 0; padding: 0 9px; gap: 5px; font-size: 12.5px }
.layers button[class]::before { content: ""; width: 9px; height: 9px; border-radius: 50%; background: var(--tint) }

.tools { display: flex; gap: 2px }
.tool { border-color: transparent; background: none; box-shadow: none; color: var(--paper) }
.tool:hover { background: #ffffff22 }

.leaflet { width: min(660px, 94vw); max-width: none; background: var(--paper); color: var(--ink) }
.leaflet.broad { width: min(1140px, 94vw) }
.leaflet > header { display: flex; flex-direction: row; align-items: center; justify-content: space-between }
.leaflet h2 { margin: 0; font: 700 24px/1.2 var(--font-heading) }

/* Toasts keep clear of the launch button. */
.toasts { --toasts-inset: 66px auto auto 26px }

/* THE LAYOUT

   There are three, and all the rules that make them are below, even those for a view that has its own sheet.
   Those sheets come after this one, so a rule that overrides one of theirs names a parent too.

   - Two columns, with the chart beside the cabin.
   - One column, in a window that's up to 900 pixels wide or under 520 high.
   - One column with the chart staying at the top, if the window is also tall enough.

   A media query can't use a variable, so four other queries repeat the 900 or the 520: the sand strip's and the
   tight masthead's below, and one each in src/views/errand.css and src/views/instruments.css. */
:root {
  --masthead-height: 54px;
  --cabin-width: 380px;
  --one-column-width: 680px;
  --sand-strip-height: 40px;

  /* This lies beside each column, and below them both. */
  --gutter: 14px;

  /* This doesn't set the helm's height. It's what src/views/helm.css comes to, with a forecast of one line. */
  --helm-height: 88px;

  /* The chart's height for its width, from src/rules/geometry.stet. */
  --chart-shape: calc(760 / 1200);

  /* The same for the chart and its instruments together. Those are as high as the porthole, which has 32% of the
     width, and is 300 by 200. So this is 760 / 1200 + 0.32 * 200 / 300. */
  --chart-table-shape: 0.8467;

  /* The room that's left around the orders when they're scrolled into view. */
  --orders-margin: 8px;

  /* come_into_view, in src/views/orders.stet, reads this. */
  --scrolling-hides-chart: no;
}

/* Two columns. The desk is only as wide as lets the chart and its instruments fit the window's height, with 1px for
   the line between them. In a low window it keeps a width of 1130px, and the page scrolls. */
.desk {
  --cabin-height: calc(100dvh - var(--masthead-height) - var(--gutter));
  --chart-table-width: calc((var(--cabin-height) - 1px) / var(--chart-table-shape));
  max-width: max(1130px, var(--chart-table-width) + var(--cabin-width) + 3 * var(--gutter));
  margin: 0 auto;
  padding: 0 var(--gutter) var(--gutter);
}
main { display: grid; grid-template-columns: minmax(0, 1fr) var(--cabin-width); gap: var(--gutter); align-items: start }

/* The cabin stays in sight, and scrolls by itself, so that a tie and the course can be seen together. */
.cabin { position: sticky; top: var(--gutter); display: flex; flex-direction: column; height: var(--cabin-height) }
.cabin .scroll { flex: 1; min-height: 0; overflow-y: auto; padding: 10px 12px }
.orders { scroll-margin-block: var(--orders-margin) }

/* On a small chart, as it always is in one column, the zoom buttons would cover the coast. So they get a strip of
   sand below it. */
@media (max-width: 1100px), (height < 520px) {
  .chart { padding-bottom: var(--sand-strip-height); background: #efdfb4 }
}

/* Where the masthead's row is tight over two columns, the title takes two lines. */
@media (900px < width <= 1040px) and (height >= 520px) {
  .masthead hgroup p { display: none }
  .tool { padding-inline: 8px }
}

/* One column, in a window that's too narrow or too low for the cabin. */
@media (max-width: 900px), (height < 520px) {
  :root { --scrolling-hides-chart: yes }
  .desk { max-width: var(--one-column-width); padding: 0 }
  .masthead { flex-wrap: wrap; justify-content: space-between; gap: 8px 4px; padding: 8px 10px 2px }
  .masthead nav { order: 3; width: 100%; justify-content: space-between; gap: 4px; margin: 0 0 8px }
  .masthead nav button { padding: 0 8px }
  .tool { padding-inline: 8px }
  main { display: flex; flex-direction: column; align-items: stretch; gap: 0; background: var(--paper) }
  .chart-table, .cabin { display: contents }
  .cabin .scroll { flex: none; overflow: visible }

  /* The postcards scroll sideways. */
  .cabin .rack { flex-direction: row; align-items: start; margin: -8px -12px; padding: 14px; overflow-x: auto }
  .rack .postcard { flex: none; width: 250px }
  .postcard .message { font-size: 14.5px }

  /* The timeline comes below the orders, so they keep their height while it's dragged. */
  .instruments { order: 1 }
  .orders.over-timeline { height: var(--height); overflow: hidden }

  /* The helm lies over the foot of the window. */
  .helm { order: 2; position: sticky; bottom: 0; z-index: 2 }
  .orders { --above-helm: calc(var(--helm-height) + var(--orders-margin)); scroll-margin-bottom: var(--above-helm) }

  /* The chart stays at the top if the window is half as high again as it's wide, and 200px are left to scroll
     through. The chart takes just under 64vw, and 335px is those 200, the sand strip's 40, the helm's 88 and 7 to
     spare. */
  @media (min-height: max(150vw, 64vw + 335px)) {
    :root { --scrolling-hides-chart: no }
    .chart { position: sticky; top: 0; z-index: 2 }
    .orders, .orders :is(button, input) {
      --chart-height: calc(min(100vw, var(--one-column-width)) * var(--chart-shape) + var(--sand-strip-height));
      scroll-margin-block: calc(var(--chart-height) + var(--orders-margin)) var(--above-helm);
    }
  }
}

/* On a phone, the title is smaller and the tools are only icons. */
@media (max-width: 600px) {
  .masthead h1 { font-size: 18px }
  .masthead hgroup { padding-left: 38px; background-size: 32px }
  .tool { gap: 0; font-size: 0 }
  .tool svg { width: 19px; height: 19px }
}
