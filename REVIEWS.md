# Reviews

## 2027-01-09, at 3e56be4

Four bugs, all in the page. I found none in the ties, the drift or the working out of an order.

### Bugs, worst first

Each was seen in the released site, in Chromium. Undo takes back the first two, if they're noticed.

**1. An order breaks its promise after a tie's days are typed but not entered.**
- Input: in errand 1 with its first rig, pick day 10. Type 44 for Sail A's days held, and don't press
  Enter. Click or tap "Open Anchor B", which says "Towel Bay on day 231".
- Right: the duck does what the button said before it was pressed. The ticket says that this must hold,
  and README.md that "each button says first where and when the duck would land".
- Seen: the order is given, with no notice, and the duck is on course for Sponge Atoll on day 271.
- A refusal fails likewise. From the first rig, pick day 100, type 40 for Anchor B's days folded, and click
  "Drop Anchor B", which says "Can't: Anchor B would drop over 60 days after opening on day 34." It should
  drop nothing. Anchor B drops on day 100, and the duck is bound for The Suds on day 149.

**2. A second Enter on a Drop button drops another part, if the first took a cap off.**
- Input: on the open sea with a bare duck, from Tap Point in spring, order a new anchor on day 70, and then
  a new weight and a new anchor on day 20. That gives Anchor A, Cap B, Weight C and Anchor D. On day 30,
  focus "Drop Weight C" and press Enter twice.
- Right: only the weight drops, and the duck lands at Towel Bay on day 207, as after one Enter. Nobody
  chose the anchor's button. With no cap the second Enter does nothing, and so it does on an Open button.
- Seen: after the first Enter the focus is on "Drop Anchor C", and the second gives that order too. The
  duck lands on Soap Dish Island on day 138.

**3. A tag can lie under the zoom buttons.**
- Input: on the open sea from Towel Bay in winter, a sail folded 8, a weight folded 21 and an anchor
  folded 55, in a window of 1280 by 800 or 1366 by 768.
- Right: the landing's tag, "Day 103", can be read, and a click on it picks day 103, as README.md says.
  Both are so at 1920 by 1080.
- Seen: the buttons cover most of the tag, and a click on its middle zooms in and picks no day. It's rare:
  4 of the 231,336 tags below reached those buttons.

**4. Errand 1's first rig isn't set aside when the answer takes its place.**
- Input: on a first visit, click "Show me a rig that works", reload, and open the album.
- Right: the first rig is listed. README.md says that when "an errand's answer puts a duck on the desk, the
  rig that was there is set aside". It is, if it has ever been edited, even if the edit was undone.
- Seen: there's no notice and no list, and after the reload the first rig can only be tied again by hand.
  None of the navigator's own work is lost.

### Known gaps, for the owner to decide

- **A slow double tap gives a second order.** On a phone, with a sail folded 50 and an anchor folded 20, I
  tapped "Open Sail A" on day 20 twice, about half a second apart. The second tap landed on the anchor's
  "A day earlier", and moved it to day 19. Quicker ones gave one order. Should a slower pair count as one?
- **Two tabs that save at the same instant lose one change,** with no notice, even in different errands. It
  happened in 10 of 10 tries, and in none of 30 that were 20 ms or more apart. One person would hardly meet it.
- **One bad value in the saved logbook hides all of it.** With one tie changed to 61 by hand, the album and
  the rigs started afresh, with the notice. The page has no way to get the old text back.

### What I tried

- 67,961 orders, in runs from 15,000 random rigs, against a separate search of every choice of covers. The
  days, the refusals, the number of caps and the number of covers kept all agreed. That includes what the
  project's model leaves out: 1,079 with three or four caps, and 11,828 with ties that stay dry.
- On those voyages, writing every postcard, and picking each tag and knot. Nothing panicked, and each tag
  and knot gave its own day.
- 435 random orders by mouse and touch, at three window sizes, with some undone, and 196 launches. Each promise
  was kept, each Undo was exact, and each transformation had its postcard.
- Double clicks at a shared knot, Ctrl+Z in a field and on a slider, a drag that leaves the timeline, huge
  and Arabic-digit days, broken links, the same link twice, Back, taking a rig back, and blocked storage.
- I didn't try another browser, a real phone or a screen reader.
