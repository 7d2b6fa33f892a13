# The Bath Duck's Voyage

This page is a puzzle about a toy duck that can't steer. The wind, the surface water and the deep water all go
different ways, so you rig the duck with sails, cloth anchors and weights, on ties that dissolve. It changes
currents as they go, and sends postcards home. There are seven errands, an open sea, and an album with room
for fourteen beaches, all saved in your browser.

## Starting it

You need Stet, and Node 22.15 or later. Run this in the project's folder, and open http://127.0.0.1:8080.

    stet run --watch

`stet test` runs the tests, which need Chromium, and `stet prove` proves the claims. `stet release` writes the
site to site/dist. Stet's pages are experimental, and this one has been tried only in Chromium.

## Sail a first duck

A sail catches the wind, an anchor grips the surface, and a weight sinks an anchor to the deep. One tie can keep
a part *folded*, another can keep it *held* on the duck, and another part can *cover* those ties.

1. A first visit opens errand 1, "Fetch the soap", which asks you to land at Soap Dish Island. Sail A is held for
   24 days, and covers Anchor B, which is folded for 10. The page says "On course for Sponge Atoll, day 304."
2. Type 44 for Sail A's days held, and press Enter. Anchor B now says "Opens on day 54, and stays on." The dotted
   course swings to the flag, and the page says "On course for Soap Dish Island, day 223."
3. Press "Launch the duck". The first postcard is "Off from Tap Point". Then come "Sail away!" on day 44,
   "Anchor out!" on day 54, "Passing the Whale Road" on day 181, and "Greetings from Soap Dish Island".
4. The page says "Washed up at Soap Dish Island on day 223." The errand is stamped "Errand done".

You can also click the course and give an *order* for that day, such as "Open a new sail", and the page works
out the ties. Drag along the timeline to see any day, and press Share to copy a link to the voyage.

## The rules

### What must always hold

1. A tie lasts its stated whole number of wet days. One of 3 days that's wet from the launch is gone on day 3.
2. A covered tie starts counting only when it's exposed.
3. Dropped gear never returns.
4. Drift is decided by the wind and currents acting on the parts that are open at that moment. A shower cap
   never alters it.
5. The chart and the postcards mark every transformation and the voyage's end, and no tag touches a place's name.
6. Nothing is random, so a plan always gives the same voyage. Old links and logbooks still open.
7. An order does just what its button said when it was pressed, and one that's refused changes nothing.
8. An ordered change comes on exactly its day. All other *gear*, which means sails, anchors and weights, keeps its
   order and its days, even those after the landing. Up to the first day affected, the course is exactly as it was.
9. Scrolling, or the second half of a double click, never changes a tie by accident.
10. Looking back over a voyage never changes the album.
11. A rig that's been set aside is lost only when that very rig is discarded.

### The rig

- The duck carries up to six parts, and a tie lasts from 1 to 60 days. Anything else that's typed for a tie, even
  a blank, is refused with a notice.
- A part's holding tie is inside its fold, so it stays dry until the part opens. A cover keeps both ties dry until
  it drops, but doesn't hold the part shut. Ties don't dissolve ashore.
- A shower cap is a part that only covers ties. It's never folded, and its drop is a transformation.
- The rig can't be changed at sea. The timeline only shows an earlier or a later day, and Refit starts again from
  the buoy.

### The voyage

- The duck moves with a weighted average of the three layers. Its hull counts 2 for the wind and 3 for the
  surface, a sail 20 for the wind, and an anchor 35 for the layer that it's in. Each weight sinks one anchor, and
  a spare one ballasts the hull, which then counts 5 for the surface alone.
- A year is four seasons of 90 days. A duck may never land, and after three years its last postcard says so.
- A sight counts only if the duck is within 36 leagues of it on a whole day.

### Orders

- Orders are given before the launch, on any day but the first and last. Each button says where and when the duck
  would land, and whether that does the errand. That waits while the timeline is dragged quickly.
- Gear that isn't open that day has an Open button, in the rig's order. The part keeps its holding tie, or its lack of
  one, so its drop moves with it. Below those come a new sail, anchor and weight, and then Drop for the gear that's
  open that day and the day before.
- At a knot, an opening or a dropping can be moved. Moving an opening leaves the drop on its day, and moving it a day
  earlier than day 1 takes the fold off.
- An order is refused for just these reasons, and gives the first that applies:
  1. A part would drop on or before the day it opens. Opening one that has dropped is such a case, and says when.
  2. A part that opens at sea would drop over 60 days later.
  3. It would wet a tie on other gear that now stays dry for good. A cap's own tie doesn't count.
  4. The rig would need more than six parts.
- An order leaves as few caps as will do. Gear keeps its dry ties, though a part that stays on may take over from
  the cap that kept them dry. Short of that, each part keeps its cover, or its lack of one, where it can, and gear
  comes before caps. No order makes a loop of covers. New parts go last, and a cap that stays keeps its day as nearly
  as it can.
- Undo takes a whole order back.

### The chart and the timeline

- The chart has a knot for each transformation, and at the end a cross, or a red question mark if there's no beach.
- Each mark has a tag, in the nearest room that's left on the chart. It touches no island, mark or other tag,
  and not the duck at its start, at its end or at the tag's own knot. If a nearby place allows it, the tag's line
  crosses no name, and the tag keeps off the course and the other tags' lines.
- A click or tap on a knot or a tag picks its day. Any other within 12 pixels of the drawn course picks the nearest
  day, or the earlier of two. At sea, it only picks a day that the duck has reached.
- On a knot's day, its knot, line and tag stand out, and the page says which parts open or drop.
- On the timeline, the days up to the last transformation take at least a third of the width, or 2% each if that's
  less. If need be, each is a whole number of times as wide as a later day, and a dashed red line shows where the
  scale changes. A season's name that doesn't fit is cut to three letters, or left out.

### Typing, clicking and touching

- Enter, Tab or a click elsewhere enters the days that were typed for a tie. But leaving the field for an order's
  button drops them, and the field shows the real ones.
- If the rig or the day changes while an order's button is held down, the order isn't given, and a notice says so.
- A swipe from a tie's slider is a drag to its end if it sets out more sideways than up or down. Any other is a
  scroll, which leaves the rig, Undo and Redo alone. A tap sets the tie when the finger lifts, unless it moved over
  10 pixels up or down, or only stopped a page that was scrolling.
- The second half of a double press comes within half a second of the first's end, and within 10 pixels, or 30 for
  a finger. After an option is clicked in a list, it can be anywhere. It does nothing on another control, and doesn't
  repeat an Open or Drop order, or Launch and the buttons that take its place. It does repeat others, such as
  "A day later".

### The album and the logbook

- The album keeps the latest voyage to each beach. A voyage goes in once, when the duck first lands, and not for
  "Watch again". Refit and Launch make a new voyage.
- When a link, the album or an errand's answer replaces a rig, that rig is set aside at the back of the album,
  unless it's an errand's untouched first rig. The list gives its ties and covers, and it stays there when it's
  taken back. Discard asks first, and then removes that rig alone, in every tab.
- An errand has one rig, which is the same in every tab, though a duck at sea keeps the one that it was launched
  with. Undo only takes back this tab's steps, and none from before another tab's change.
- A browser has no lock on its storage, so of two tabs' saves within a few milliseconds, one may be lost.
- If any of the saved logbook can't be read, a new one is started, and a notice says so until it's dismissed. A reload
  gives the notice again until the next save, which moves the old text to the key "logbook.unread". The page can't
  bring that back.

### The layout

- The page has one column if the window is up to 900 pixels wide, or under 520 high.
- From 360 by 330 up, the postcards, orders and rig have at least 200 pixels of height to scroll through, and the
  title touches no button.

## What's proved, and what's only tested

These proofs hold for every rig, buoy and season, unless the code stops with an error. They're about what the page
works out. That it starts from what you chose, and then shows and saves the answer, is only tested.

- **Ties.** Rules 1, 2 and 3 hold for every part on every day, and nothing folds itself up again.
- **Drift.** Each day the duck moves by the weighted average above, until it meets land or three years are up. Each
  further sail adds to the wind's hold and each anchor to the water's, and caps never change the course. The wind, the
  currents and finding where the duck meets land are only tested.
- **Postcards.** There's one for the launch, each transformation, each sight that's passed and the end, in order, and
  no other. A transformation's card says whether each part that changed opened or dropped, and a landing's names the
  beach. Measuring a distance, the parts' names, the other words and the rack are only tested.
- **The chart.** Each transformation and the end has a mark at the duck's position, painted over the duck and the
  course, with a tag that gives its day. At sea, no tag is painted early. That a tag is clear of names, islands,
  other tags and the duck in its three places is checked on every call. The check itself, that it always finds room,
  and that tags stay on the chart and off the marks are only tested.
- **Picking a day.** A click never picks a day beyond the drawn course, and the search for the nearest day is right.
  What a click hits is only tested.
- **Orders.** A day has just the Open, new-part and Drop buttons that it should, and no Open button brings dropped gear
  back. The voyage that's worked out for an order is the one that its new rig makes. Rule 8's days are checked on every
  call, and it's proved from them that the earlier course is kept. That the check passes, that a press gives what was
  promised, the other refusals, and the choice of caps and covers are only tested.
- **The side view and the timeline.** Both have each day's season and gear, and the early days get their share of the
  timeline's width. How they're drawn is only tested.
- **Editing a rig.** Adding, changing or removing a part leaves the others' ties and covers alone, except that a
  removed part covers nothing.
- **The logbook.** An errand is done just when the duck has passed its sights and landed on its beach, and a saved rig
  can't move its start. Logging an arrival changes only that errand's stamp and that beach's page. Changing one errand's
  rig leaves the others alone, and putting another duck on the desk loses no saved rig. Discarding removes just one
  rig, and never without a yes. That it's the rig that was asked about, and that a voyage is logged once, are only
  tested.

The limits on parts, ties and covers are checked whenever a link or the logbook is read, or an order is worked out.

Everything else is only tested, such as that every errand can be done, saving, links, Undo, gestures and the layout.
Voyages, orders and two tabs' steps are compared with plain models, though the choice of covers only for up to two
caps. The page tests read back words and chosen pixels, but can't read a tag's digits. Touch has only been emulated,
and a touch that stops a scrolling page has no test.

## Known faults

- **A second Enter on a Drop button drops another part, if the first took a cap off.** On the open sea with a
  bare duck, order a new anchor on day 70, and then a new weight and a new anchor on day 20. On day 30, press
  Enter twice on "Drop Weight C". The second anchor drops too.
- **Rarely, a tag lies under the zoom buttons.** In a window of 1366 by 768, start from Towel Bay in winter
  with a sail folded 8, a weight folded 21 and an anchor folded 55. The buttons cover "Day 103".
- **A slider that's dragged away and back counts as a step of Undo.** Add a weight and undo that. Then drag Sail
  A's slider off 24 and back before letting go. Undo is on, and Redo is off.
- **In one column, Tab can put the focus behind the helm or the chart.** At 390 by 800, tab through errand 1
  until the focus leaves Anchor B's days. It goes behind the Launch button's bar.
- **With dark high-contrast colors forced, the timeline's bars and key are blank, and the chart is hard to read.**
  Turn on a dark contrast theme, or emulate forced colors and dark mode in Chromium's developer tools.
- **On a touch screen just over 900 pixels wide, the edge of the Deep button is cut off.** Emulate one of 901
  by 700, and look under the chart.

## The code

The program is in site/src, and the layout is in site/style.css.

- rules/ has the ocean, the duck and the orders, with no vars or views, and most of the claims.
- state/ has the saved logbook (desk.stet), the plan and its edits (plan.stet), Undo (history.stet), the launch
  (sailing.stet), the moment being shown (playback.stet) and the guard on double presses (presses.stet).
- paint/ draws on canvases, and views/ has the markup. The other guards on a press are in order_button.stet,
  days_field.stet and slider.stet.
- Tests lie beside their code, and share browsing.tests and rules/samples.tests. The models are in rules/model.tests,
  rules/orders_model.tests and state/plan.tests. Never merge a model or a spec function with the code that it checks.

The page uses Stet's look, icons, dialog, toasts, tooltips, shortcuts, extra/zoomable and extra/undo. It leaves
extra/sortable, since the parts' order makes no difference, and tabs, since an errand changes the whole page. The
timeline is a picture and not a table, and takes the pointer itself, since a slider's scale is always even. The orders
are plain buttons, since a menu on the chart would hide the course. A tie's slider is the browser's, since
widgets/range_slider has two thumbs.
