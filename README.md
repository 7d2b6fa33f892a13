# The Bath Duck's Voyage

A toy duck can't steer, but the wind, the surface water and the deep water all go different ways. Rig
it with sails, cloth anchors and weights on ties that dissolve, so that it changes currents at the
right moments, and send it across the Great Basin. It writes home.

    stet run --watch    # serves it at http://127.0.0.1:8080
    stet test           # needs Node 22.15 or later, and Chromium
    stet prove
    stet release        # writes the site to site/dist

It's written in Stet, whose pages are experimental. It has been tried only in Chromium.

## Using it

- **Rig the duck.** A sail catches the wind, an anchor grips the surface, and a weight sinks an anchor
  to the deep. A part can be *folded* by a tie and *held* by a tie, and another part can *cover* them.
  The dotted course on the chart follows every change.
- **Drag along the timeline** to see the duck, the season and the currents on any day.
- **Launch.** A postcard comes for the launch, each transformation, each sight and the landing.
- There are seven errands, an open sea, and an album with room for fourteen beaches. They're saved in
  the browser, and Share copies a link to the voyage on the desk.

## The rules that it keeps

From the brief:

1. A tie lasts its stated whole number of wet days. A tie of 3 days that's wet from the launch holds
   on days 0, 1 and 2, and is gone on day 3.
2. A covered tie starts counting only when it's exposed.
3. Dropped gear never returns.
4. Drift is decided by the wind and currents acting on the parts that are open at that moment.
5. The chart and the postcards mark every transformation, and the beach.

Decided here, where the brief is silent:

- The duck carries up to six parts, and a tie lasts from 1 to 60 days. A longer wait takes a cover.
- A part's holding tie is inside its fold, so it stays dry until the part opens. A cover keeps both of
  a part's ties dry until the cover drops. Ties don't dissolve ashore.
- The duck moves with a weighted average of the three layers. Its hull counts 2 for the wind and 3 for
  the surface, a sail 20 for the wind, and an anchor 35 for the layer that it's in. Each weight sinks
  one anchor, and a spare one ballasts the hull, which then counts 5 for the surface alone.
- A year is four seasons of 90 days. Nothing is random, so a plan always gives the same voyage.
- Not every duck lands. One that stays in the deep circles the Plughole, and after three years its
  last postcard says that it's still at sea.
- The rig can't be changed at sea. Refit starts again from the buoy, and dragging the timeline back
  only shows an earlier day.

## What's proved, and what's only tested

These are proved for every rig, buoy and season, of calls that return:

- Rules 1, 2 and 3, for every part on every day. Nothing folds itself up again, either.
- Each day's run is worked out from that day's open sails, anchors and weights, the duck's position
  and the date, and from nothing else. The voyage ends at the first run that finds land, or after
  three years. How a run is worked out, and how it finds land, are only tested.
- The deep has a hold on the duck just when an anchor and a weight are both open. With a sail and no
  anchor the wind has the most, and with no sail the water does.
- The journal has a transformation on exactly those days at sea when a part opens or drops, is in
  order of days, and ends with the voyage's beach. Turning it into marks and postcards is only tested.
- Removing a part leaves the others' ties and covers as they were, apart from baring those it covered.
- Logging an arrival adds its own errand and beach, and loses none. Deciding whether the errand was
  done is only tested.

Everything else is only tested: the flows, that a duck never crosses land, that every errand can be
done and every beach reached, the postcards' words, saving, links, Undo, and all that's drawn. The
page tests run in Chromium, and read back the figures and chosen pixels of the canvases.

## The code

In site/src, rules/ has the ocean and the duck, with no vars or views. state/ has the plan and the
moment being shown, paint/ draws on canvases, and views/ has the markup.

It uses Stet's look, icons, dialog, toasts, tooltips, shortcuts, extra/zoomable and extra/undo. It
leaves extra/sortable, since the order of the parts makes no difference, and tabs, since the errands
are a row of buttons that change the whole page and not one panel. The timeline is a picture over a
slider, and not a table.
