# Reviews

## 2027-01-09, at 3e56be4

Four bugs, all in the page. I found none in the ties, the drift or the working out of an order.

### Bugs, worst first

Each was seen in the released site, in Chromium. Undo takes back the first two, if they're noticed.

**1. An order breaks its promise after a tie's days are typed but not entered.**
- Input: in errand 1 with its first rig, pick day 10. Type 44 for Sail A's days held, and don't press
  Enter. Click or tap "Open Anchor B", which says "Towel Bay on day 231".
- Right: the duck does what the button said before it was pressed. The ticket says that this must hold,
  and README.md that "each button says first where and when the duck would land".
- Seen: the order is given, with no notice, and the duck is on course for Sponge Atoll on day 271.
- A refusal fails likewise. From the first rig, pick day 100, type 40 for Anchor B's days folded, and click
  "Drop Anchor B", which says "Can't: Anchor B would drop over 60 days after opening on day 34." It should
  drop nothing. Anchor B drops on day 100, and the duck is bound for The Suds on day 149.

**2. A second Enter on a Drop button drops another part, if the first took a cap off.**
- Input: on the open sea with a bare duck, from Tap Point in spring, order a new anchor on day 70, and then
  a new weight and a new anchor on day 20. That gives Anchor A, Cap B, Weight C and Anchor D. On day 30,
  focus "Drop Weight C" and press Enter twice.
- Right: only the weight drops, and the duck lands at Towel Bay on day 207, as after one Enter. Nobody
  chose the anchor's button. With no cap the second Enter does nothing, and so it does on an Open button.
- Seen: after the first Enter the focus is on "Drop Anchor C", and the second gives that order too. The
  duck lands on Soap Dish Island on day 138.

**3. A tag can lie under the zoom buttons.**
- Input: on the open sea from Towel Bay in winter, a sail folded 8, a weight folded 21 and an anchor
  folded 55, in a window of 1280 by 800 or 1366 by 768.
- Right: the landing's tag, "Day 103", can be read, and a click on it picks day 103, as README.md says.
  Both are so at 1920 by 1080.
- Seen: the buttons cover most of the tag, and a click on its middle zooms in and picks no day. It's rare:
  4 of the 231,336 tags below reached those buttons.

**4. Errand 1's first rig isn't set aside when the answer takes its place.**
- Input: on a first visit, click "Show me a rig that works", reload, and open the album.
- Right: the first rig is listed. README.md says that when "an errand's answer puts a duck on the desk, the
  rig that was there is set aside". It is, if it has ever been edited, even if the edit was undone.
- Seen: there's no notice and no list, and after the reload the first rig can only be tied again by hand.
  None of the navigator's own work is lost.

### Known gaps, for the owner to decide

- **A slow double tap gives a second order.** On a phone, with a sail folded 50 and an anchor folded 20, I
  tapped "Open Sail A" on day 20 twice, about half a second apart. The second tap landed on the anchor's
  "A day earlier", and moved it to day 19. Quicker ones gave one order. Should a slower pair count as one?
- **Two tabs that save at the same instant lose one change,** with no notice, even in different errands. It
  happened in 10 of 10 tries, and in none of 30 that were 20 ms or more apart. One person would hardly meet it.
- **One bad value in the saved logbook hides all of it.** With one tie changed to 61 by hand, the album and
  the rigs started afresh, with the notice. The page has no way to get the old text back.

### What I tried

- 67,961 orders, in runs from 15,000 random rigs, against a separate search of every choice of covers. The
  days, the refusals, the number of caps and the number of covers kept all agreed. That includes what the
  project's model leaves out: 1,079 with three or four caps, and 11,828 with ties that stay dry.
- On those voyages, writing every postcard, and picking each tag and knot. Nothing panicked, and each tag
  and knot gave its own day.
- 435 random orders by mouse and touch, at three window sizes, with some undone, and 196 launches. Each promise
  was kept, each Undo was exact, and each transformation had its postcard.
- Double clicks at a shared knot, Ctrl+Z in a field and on a slider, a drag that leaves the timeline, huge
  and Arabic-digit days, broken links, the same link twice, Back, taking a rig back, and blocked storage.
- I didn't try another browser, a real phone or a screen reader.

## 2027-01-09, a second look, at c37ad1c

The code is the same as above, so those four bugs stand. This review looked at gestures, the album, playing
and small screens, and found four more.

### Bugs, worst first

Each was seen in the built site, in Chromium, with touch emulated.

**5. The second half of a double click can change a tie, so an order breaks its promise.**
- Input: in errand 1 with its first rig, in a window of 1366 by 768, pick day 34 and type 200 as the day for
  "Anchor B opens". "Move to that day" says "The Suds on day 183". Double-click the middle of the button's
  lower line, with 120 ms between the clicks.
- Right: what one click does. Anchor B opens on day 200, and Sail A still drops on day 24. The ticket says
  that the promise is kept and that every other part keeps its days, and has a double click do no more than
  a single one.
- Seen: the second click lands on Sail A's slider, and its tie goes from 24 days to 54, with no notice.
  Anchor B opens on day 230, and the duck is bound for The Knees on day 89. It takes one Undo to get the
  promised rig. A double tap at 390 by 800 makes the tie 50 days.
- Other buttons do it too, if a slider comes under the pointer. I saw it with "Open a new anchor" and
  "+ Weight". A double click on the album's fourth "Rig this duck again" turned a tie of 24 days into 33.

**6. Looking back over an old voyage overwrites a later one in the album.**
- Input: launch errand 1's first rig and skip to the end, which is Sponge Atoll on day 304. In a second tab,
  take errand 3's answer and sail it to Sponge Atoll on day 111. In the first tab, drag the timeline back a
  little and then to the end again. Left and then Right on the timeline does the same.
- Right: the album still has day 111. README.md says that it "keeps the latest voyage to each beach", and
  that "dragging the timeline back only shows an earlier day". No duck was launched.
- Seen: the album has day 304 again, in both tabs, with no notice. The later voyage isn't set aside, so if
  its rig has since been edited, it's gone.

**7. On a phone, scrolling the page changes a tie.**
- Input: in errand 1 with its first rig, at 390 by 800, put a finger on Sail A's slider, four fifths of the
  way along, and swipe straight up or down to scroll.
- Right: the page scrolls and the rig stays as it was, as the day does when such a swipe starts on the
  timeline. The sliders fill the middle of the column that has to be scrolled.
- Seen: the page scrolls, and the tie goes from 24 days to 50 and is saved. The duck is bound for Pumice Rock
  and not Sponge Atoll. Undo takes it back, if it's noticed. A plain slider does this in Chromium too, so
  it's worth trying on a real phone.

**8. On a large phone held sideways, the postcards, orders and rig get only a slit.**
- Input: a touch screen of 915 by 332, which stands for a 915 by 412 phone less its browser's bars. Turn to
  errand 7, and launch.
- Right: a postcard or an order can be read, and the errands' buttons are clear. At 844 by 340 the page is
  one column, and they have their full height.
- Seen: they all scroll in a strip 38 pixels high, which shows only the top edge of a postcard. The strip is
  118 pixels with the whole 412. The page's title is also printed over the buttons for errands 1 and 2. It
  overlaps from 901 pixels wide to at least 960 with touch, and to at least 930 with a mouse.

### For the owner to decide

- **With dark high-contrast colors forced, the timeline's bars and key are blank.** The sea is black too, and
  the names of the sights and islands can hardly be read. Ordinary dark mode is fine.
- **In a window 390 pixels wide, Tab can put the focus on a tie's control that's hidden behind the helm,** as
  with "Anchor B: held by a tie" in errand 1. With three parts, Shift+Tab puts it behind the chart.
- **A slider that's dragged away and back counts as a step.** It clears Redo, and the next Undo does nothing.

### What I tried

- 942 double clicks and taps on random orders and "+" buttons, at three window sizes. Three changed a tie, as
  in bug 5. None gave a second, different order. Of 15 on the album's buttons, one changed a tie.
- 3,325 random steps by keyboard in two tabs: edits, orders, Undo, errands, answers, the album and launches.
  After each, both tabs' controls agreed with what was saved, each part's days with a separate model, and
  no rig had left the set-aside list. On 927 postcards, each opening, drop and bared tie was true, and none
  was missing. 133 times, the course, side view and promises matched those of a freshly loaded page.
- All seven errands played through at their own speed, pinching and panning, held keys, Ctrl+Z in Help, and
  the orders on each of 399 days of a full rig, which took at most 28 ms.
- A tab that's frozen, or left and brought back with Back, while another edits. Storage that fills up or is
  cleared, a logbook that's damaged twice, and links with extra text. I found no fault in those.
- I didn't try another browser, a real phone or a screen reader.
