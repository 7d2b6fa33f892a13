# The Bath Duck's Voyage

This page is a puzzle about a toy duck that can't steer. The wind, the surface water and the deep water all go
different ways, so you rig the duck with sails, cloth anchors and weights, on ties that dissolve. It changes
currents as they go, and sends postcards home. There are seven errands, an open sea, and an album with room
for fourteen beaches, all saved in your browser.

## Starting it

You need Stet, and Node 22.15 or later. Run this in the project's folder, and open http://127.0.0.1:8080.

    stet run --watch

`stet test` runs the tests, which need Chromium, and `stet prove` proves the claims. `stet release` writes the
site to site/dist. Stet's pages are experimental, and this one has been tried only in Chromium.

## Sail a first duck

A sail catches the wind, an anchor grips the surface, and a weight sinks an anchor to the deep. One tie can keep
a part *folded*, another can keep it *held* on the duck, and another part can *cover* those ties.

1. A first visit opens errand 1, "Fetch the soap", which asks you to land at Soap Dish Island. Sail A is held for
   24 days, and covers Anchor B, which is folded for 10. The page says "On course for Sponge Atoll, day 304."
2. Type 44 for Sail A's days held, and press Enter. Anchor B now says "Opens on day 54, and stays on." The dotted
   course swings to the flag, and the page says "On course for Soap Dish Island, day 223."
3. Press "Launch the duck". The first postcard is "Off from Tap Point". Then come "Sail away!" on day 44,
   "Anchor out!" on day 54, "Passing the Whale Road" on day 181, and "Greetings from Soap Dish Island".
4. The page says "Washed up at Soap Dish Island on day 223." The errand is stamped "Errand done".

You can also click the course and give an *order* for that day, such as "Open a new sail", and the page works
out the ties. Drag along the timeline to see any day, and press Share to copy a link to the voyage.

## The rules that it keeps

From the brief:

1. A tie lasts its stated whole number of wet days. A tie of 3 days that's wet from the launch holds
   on days 0, 1 and 2, and is gone on day 3.
2. A covered tie starts counting only when it's exposed.
3. Dropped gear never returns.
4. Drift is decided by the wind and currents acting on the parts that are open at that moment.
5. The chart and the postcards mark every transformation, and the beach.

Settled by the owner:

- A rig that's been set aside can be discarded, and is lost in no other way. Discard asks first, and then
  removes that rig alone, in every tab and for good. Each line of the list gives the rig's covers too.
- Not every duck has to land. One that stays in the deep may circle the Plughole for good. After three
  years at sea, any duck's last postcard says that it's still there.
- A cover doesn't hold a part shut. It only keeps the ties dry, so a covered part with no fold is open
  from the launch.
- A sight goes by the duck's position on each whole day, so clipping its ring between two days doesn't
  count.
- A click or tap within 12 pixels of the drawn course picks the day whose position is nearest, the earlier
  if equal. A knot or its tag picks its own day. On a knot's day, its knot, line and tag stand out, and
  the page says which parts open or drop.
- Before the launch, on any day but the first and last, an order can open a new sail, anchor or weight,
  drop one that's open that day and the day before, or move an opening or a dropping that's on that day.
  Each button says first where and when the duck would land, and whether that does the errand.
- Just above the new parts, in the rig's order, there's also a button to open each of the rig's sails,
  anchors and weights that isn't open that day. The part keeps its holding tie, or its lack of one, so
  its drop moves with it. Moving an opening from its knot leaves the drop on its day.
- A part that has already dropped has its Open button too, but that's always refused, and says when it
  dropped. Opening it would bring dropped gear back, or else change the earlier course. So its drop stays
  where it is, which is on or before the day it would open: the first of the four reasons.
- The ordered change comes on exactly its day. Every other opening and dropping of a sail, anchor or
  weight keeps its day, even after the landing, and those parts keep their order. Up to the first day
  that an order affects, the course is exactly as it was. Undo takes a whole order back.
- A shower cap takes one of the six places, is never folded, and never alters the drift. Its drop is a
  transformation. After an order the rig has as few caps as will do, and short of that, each part keeps
  its cover, or its lack of one, where it can.
- An order is refused for just four reasons: a part would drop on or before the day it opens, a part that
  opens at sea would drop over 60 days later, it would wet another part's tie that now stays dry for
  good, or the rig would need more than six parts. It then says why, and changes nothing.
- Where there's room nearby, a tag keeps off the duck as it's drawn at that tag's own knot.
- A swipe that scrolls the page leaves the rig, Undo and Redo alone. A tap on a tie's slider, or a sideways
  drag, sets the tie.
- An order's button does just what it said when it was pressed. Days that were typed for a tie but not
  entered are dropped, and the field shows the real ones. Enter, Tab or a click anywhere else enters them.
- The second half of a double click or tap never works a control that the first half brought under the
  pointer. Two quick clicks on "A day later" move two days, and a press over half a second later is a new one.
- A voyage goes into the album once, when the duck first lands. Neither the timeline nor "Watch again" logs
  it again. Refit and Launch make a new voyage.
- In any window from 360 by 330 up, the postcards, orders and rig have at least 200 pixels of height to
  scroll through, and the title touches no button.

Decided here, where the brief is silent:

- The duck carries up to six parts, and a tie lasts from 1 to 60 days. A longer wait takes a cover.
- A part's holding tie is inside its fold, so it stays dry until the part opens. A cover keeps both of
  a part's ties dry until the cover drops. Ties don't dissolve ashore.
- The duck moves with a weighted average of the three layers. Its hull counts 2 for the wind and 3 for
  the surface, a sail 20 for the wind, and an anchor 35 for the layer that it's in. Each weight sinks
  one anchor, and a spare one ballasts the hull, which then counts 5 for the surface alone.
- A year is four seasons of 90 days. Nothing is random, so a plan always gives the same voyage.
- The album keeps the latest voyage to each beach.
- When a link, the album or an errand's answer puts a duck on the desk, the rig that was there is set
  aside at the back of the album, where it can be taken back. That leaves it in the list. An errand's
  untouched first rig isn't set aside.
- The rig can't be changed at sea. Refit starts again from the buoy, and dragging the timeline back
  only shows an earlier day.
- An errand has one rig, which is the same in every tab, though a duck at sea keeps the one that it was
  launched with. Undo only takes back this tab's steps, and none from before another tab's change.
- The chart has a knot for each transformation, a cross for a landing, and a red question mark for a duck
  that's given up. Their tags stay on the chart, and touch no place's name, no island, no other tag or
  mark, and not the duck at its start, at its end or at the tag's own knot. In a crowd, a tag takes the
  nearest room that's left, and never the duck's. A tag's line crosses a name only if no such place
  nearby avoids that. Where it can, a tag also keeps off the course and the other tags' lines.
- At sea, a click only picks a day that the duck has reached. The tag at the end picks the last day.
- During a quick drag of the timeline, the orders' promises wait until it slows down or ends.
- If the rig or the day changes while an order's button is held down, as by another tab, the order isn't
  given, and a notice says so.
- If an order has several faults, it's refused for the first in the list above.
- A day earlier than an opening on day 1 is the launch, so that order takes the part's fold off.
- An order leaves a sail's, anchor's or weight's dry ties on it, and dry. If a cap kept them dry, and a
  part that stays on can do that instead, the cap goes. A cap's own dry tie never stops an order.
- Where not all can keep their covers, sails, anchors and weights come before caps. No order makes parts
  cover each other in a loop. New parts go last, and a cap that stays keeps its day as nearly as it can.
- On the timeline, the days up to the last transformation take at least a third of the width, or 2% each
  if that's less. If an even scale doesn't give them that, each is a whole number of times as wide as a
  later day, and a dashed red line shows where the scale changes. A season's name that doesn't fit is
  cut to three letters, or left out.
- A swipe from a tie's slider goes by the way it sets out. If that's more sideways than up or down, it's a
  drag to its end. Any other is a scroll. A tap counts when the finger lifts, unless it moved over 10 pixels
  up or down, or only stopped a page that was still scrolling.
- A second half is a press within half a second of the first's end, and within 10 pixels of it, or 30 for a
  finger. It does nothing on any other control. Nor does it repeat an Open or Drop order, or Launch and the
  buttons that take its place. After an option is clicked in a list, it can be anywhere.
- The page has one column if the window is up to 900 pixels wide, or under 520 high.
- Anything but a whole number from 1 to 60 that's typed for a tie, even a blank, is refused with a notice.
- If the saved logbook can't be read, a new one is started, and a notice says so until it's dismissed.
  The old text stays where it is until the next save, which moves it to the key "logbook.unread". So a
  reload before any change gives the notice again.

## What's proved, and what's only tested

These are proved for every rig, buoy and season, unless the code stops with an error. Most share one gap:
the proofs are about what the page works out. That it works from what you chose, and then shows, draws
and saves the answer, is only tested.

- **Ties.** Rules 1, 2 and 3 hold for every part on every day, and nothing folds itself up again. A
  duck on a beach has the gear of its last day at sea.
- **Drift.** Each day the duck moves by the weighted average above, for that day's open gear, place and
  date, taken at noon. The voyage ends on the first day that it meets land, or after three years. The
  wind and currents themselves, and finding where it meets land, are only tested.
- **Gear.** Every further sail adds to the wind's hold and every further anchor to the water's, and a
  further weight adds to the deep's just when there's an anchor left to sink. With a sail and no anchor
  the wind has the most hold, and with no sail the water does.
- **Caps.** Two ducks with the same start, whose other gear has the same days, have the same course and
  beach, whatever caps they wear.
- **Postcards.** There's one for the launch, one for each day at sea when a part opens or drops, one for the
  first day within 36 leagues of each sight, and one for the end. There are no others, and they're in order
  of days. A transformation's card says of each part that changed whether it opened or dropped, and a
  landing's names the beach. Measuring a distance, the parts' names, the rest of the words, that a card
  says nothing false, and that every card reaches the rack are only tested.
- **The chart** has a mark at the duck's position for each transformation and for the end, and no
  other. The last is a cross just when the duck has landed. Each mark is painted after the duck and the
  course, with a tag that gives its day. At sea, no tag is painted before its day.
- **Tags.** Before a tag is placed, it's checked on every call that its rectangle touches no name, island or
  other tag, and not the duck at its start, at its end or at that tag's own knot. Only tested are the check
  itself, that it always finds room, that things fit their rectangles, and that tags stay on the chart and
  off the marks. Nothing keeps a tag from under the zoom buttons.
- **Picking a day** never gives one beyond the course that's drawn. The search for the nearest day is right,
  and takes the earlier if two are equal. When a click uses that search, and when it hits a knot, a tag or
  nothing, is only tested.
- **The orders on offer.** A day has just the Open, new-part and Drop buttons that it should. Their order in
  the list, and the moves at a knot, are only tested.
- **An order that's accepted** puts its change on its day, and leaves every other sail, anchor and weight its
  days and its order. A part that's opened by its Open button is held as long as before. Those days are
  checked on every call, and that the check always passes is only tested. It's proved from them that the
  course is the same up to the first day affected, which for an Open button is the chosen day.
- **Promises and refusals.** The voyage that's worked out for an order is the one that its new rig makes, and
  no Open button opens a part that has dropped. That a press gives the rig that its button promised, and
  only once, is only tested. So are which other orders are refused and why, and that the caps are fewest and
  the covers kept.
- **The side view** has its day's gear and season, a beach only at the end, and no more parts of a kind
  adrift than have dropped.
- **The timeline's** bars cover the whole voyage, and give each day's season, and whether each part is
  folded, open or dropped and its tie dry. The days up to the last transformation get their share of the
  width, and the scale is even just when an even one would do.
- **Editing a rig.** Adding, changing or removing a part leaves the others' ties and covers as they were,
  except that a removed part covers nothing. Their days can still move, if it covered them.
- **Errands and the album.** An errand is done just when the duck lands on its beach and has passed all its
  sights, and a saved rig can't move an errand's start. Logging an arrival stamps its errand if that was
  done, makes it the album's voyage for its beach, and changes nothing else. That a voyage is logged just
  once is only tested.
- **Saved rigs.** Changing one errand's rig leaves the others' alone. Putting a duck from a link, the album
  or an answer on the desk loses no rig that was saved there or set aside. That leaves out an errand's first
  rig, which isn't saved until it's edited. Discarding takes one rig off the list and changes nothing else,
  and the page never does it without a yes. That it's the rig that was asked about, and that two tabs agree,
  are only tested. A browser has no lock on its storage, so of two tabs' saves within a few milliseconds,
  one may be lost.

The limits of six parts and of 1 to 60 days, that a cover is another of the parts, and that no cap is
folded, are checked at run time when a link or the logbook is read, or an order is worked out. A tie's
days are also checked as they're typed.

Everything else is only tested: that a duck never crosses land, that the rig can't be changed at sea,
that every errand can be done and every beach reached, saving, links, Undo, the notices, swipes, double
clicks, the layout, and all that's drawn. Voyages, schedules and postcards are compared with a plain
model of the rules, in site/src/rules/model.tests, and orders with one in orders_model.tests beside it,
which tries every day for up to two caps to see how many sails, anchors and weights could keep their
covers. Two tabs' steps are compared with one shared desk, in site/src/state/plan.tests. The page tests
run in Chromium, and read back the figures and chosen pixels of the canvases. They can't read a tag's
digits, so they only compare the widths of two tags. Touch has only been emulated, and a touch that stops
a scrolling page has no test.

## Known faults

- **A second Enter on a Drop button drops another part, if the first took a cap off.** On the open sea with a
  bare duck, order a new anchor on day 70, and then a new weight and a new anchor on day 20. On day 30, press
  Enter twice on "Drop Weight C". The second anchor drops too.
- **Rarely, a tag lies under the zoom buttons.** In a window of 1366 by 768, start from Towel Bay in winter
  with a sail folded 8, a weight folded 21 and an anchor folded 55. The buttons cover "Day 103".
- **A slider that's dragged away and back counts as a step of Undo.** Add a weight and undo that. Then drag Sail
  A's slider off 24 and back before letting go. Undo is on, and Redo is off.
- **In one column, Tab can put the focus behind the helm or the chart.** At 390 by 800, tab through errand 1
  until the focus leaves Anchor B's days. It goes behind the Launch button's bar.
- **With dark high-contrast colors forced, the timeline's bars and key are blank, and the chart is hard to read.**
  Turn on a dark contrast theme, or emulate forced colors and dark mode in Chromium's developer tools.
- **On a touch screen just over 900 pixels wide, the edge of the Deep button is cut off.** Emulate one of 901
  by 700, and look under the chart.

## The code

In site/src, rules/ has the ocean and the duck, with no vars or views. state/ has the plan, the
moment being shown and the latest press, paint/ draws on canvases, and views/ has the markup.

It uses Stet's look, icons, dialog, toasts, tooltips, shortcuts, extra/zoomable and extra/undo. It
leaves extra/sortable, since the order of the parts makes no difference, and tabs, since the errands
are a row of buttons that change the whole page and not one panel. The timeline is a picture, and
not a table. It takes the pointer itself, since a slider's scale is always even, and keeps a slider
for keys. The orders are plain buttons beside the chart, since a menu on it would hide the course.
A tie's slider is the browser's, since widgets/range_slider has two thumbs.
