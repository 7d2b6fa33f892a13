// A plain version of README.md's rules for orders, which goes by days alone and tries them all.
import random
import ./model { dropping_day, exposure_day, opening_day, stage_on }
import ./orders { Deed, Order, obey }
import ./refusals { Refusal }
import ./rig { Days, Kind, Part, Rig }
import ./samples { Fittings, rig_of }
import ./voyage { Start, Voyage }

// A sail, anchor or weight. `was` is its position before the order, unless it's new.
data Gear { kind: Kind, was: Int?, opens: Int?, drops: Int?, is_dry: Bool = false }

fn gear_of(rig: Rig) -> List<Gear> {
  var gear = List<Gear>()
  for at, part in rig.parts {
    if part.kind == :cap { continue }
    gear.push(Gear {
      kind: part.kind,
      was: at,
      opens: opening_day(rig, at),
      drops: dropping_day(rig, at),
      is_dry: (part.fold else part.hold) is not none and exposure_day(rig, at) is none,
    })
  }

  gear
}

fn wanted_of(rig: Rig, order: Order) -> List<Gear> {
  var gear = gear_of(rig)
  for edit one in gear {
    if order.deed is :move_opening(part) and one.was == part { one.opens = order.day }
    if order.deed is :open(part) and one.was == part {
      (one.opens, one.is_dry) = (order.day, false)
      if rig.parts[part].hold is some(days) { one.drops = order.day + days }
    }

    if order.deed is :drop(part) and one.was == part {
      (one.drops, one.is_dry) = (order.day, false)
    }
  }

  if order.deed is :add(kind) {
    gear.push(Gear { kind, was: none, opens: order.day, drops: none })
  }

  gear
}

fn Gear.due(self) -> Int? {
  if @opens is some(day) and day > 0 { day } else { @drops }
}

// `least[day]` is the fewest caps with which something drops on that day, and every tie so far has
// had a cover. No rig lasts past day 720.
fn fewest_timed_caps(gear: [Gear]) -> Int {
  dues = gear.filter_map(one => one.due())
  last = dues.max() else return 0
  if last > 720 { return 99 }
  var least: List<Int> = [0]
  for day in 1..last {
    if gear.any(one => one.drops == day) {
      // Its own tie is one of the dues, so it can be any number of days after the last drop.
      served = List.filled_by(day, from => {
        if dues.all(due => due > day or due - from <= 60) { least[from] } else { 99 }
      })

      least.push(served.min() else 99)
    } else {
      least.push(1 + (least[max(0, day - 60)..].min() else 99))
    }
  }

  least[max(0, last - 60)..].min() else 99
}

fn is_in_loop_of_gear(rig: Rig, start: Int) -> Bool {
  var at = start
  for _ in 0..6 {
    if rig.parts[at].kind == :cap { return false }
    at = rig.parts[at].cover else return false
    if at == start { return true }
  }

  false
}

// Dry ties need something over them that stays on, and that isn't waiting for a cover itself.
fn fewest_caps(rig: Rig, gear: [Gear]) -> Int {
  has_keeper = gear.any(one => {
    one.drops is none and (not one.is_dry or (one.was is some(at) and is_in_loop_of_gear(rig, at)))
  })

  fewest_timed_caps(gear) + (if gear.any(one => one.is_dry) and not has_keeper { 1 } else { 0 })
}

fn stated_refusal(rig: Rig, order: Order) -> Refusal? {
  if order.deed is :open(part) and stage_on(rig, part, order.day) == :dropped {
    return Refusal.already_dropped(part, dropping_day(rig, part) else panic("it has dropped"))
  }

  gear = wanted_of(rig, order)
  for one in gear {
    Gear { was: some(at), opens: some(opens), drops: some(drops), .. } = one else continue
    if drops <= opens { return Refusal.drops_too_soon(at) }
    if opens > 0 and drops > opens + 60 { return Refusal.held_too_long(at, opens) }
  }

  if order.deed is :open(part) | :drop(part) {
    hold = if order.deed is :drop(_) { some(Days(1)) } else { rig.parts[part].hold }
    retied = rig.with_replaced(part, Part { kind: :sail, hold })
    wetted = gear
      .filter(one => one.is_dry)
      .filter_map(one => one.was)
      .filter(at => exposure_day(retied, at) is not none)
    if not wetted.is_empty() { return Refusal.wets(wetted) }
  }

  if gear.size + fewest_caps(rig, gear) > 6 { Refusal.no_room } else { none }
}

fn follows(day: Int, wet: Int?) -> Bool { wet is some(from) and 1 <= day - from <= 60 }

// The most gear that could keep its cover, if the caps were to drop on these days. `caps` says
// which of the old caps each one is, or else has -1.
fn most_kept(rig: Rig, gear: [Gear], caps: [(Int, Int)]) -> Int {
  drops = [0] + gear.filter_map(one => one.drops) + caps.map(cap => cap.1)
  if not gear.all(one => one.due() is not some(due) or drops.any(day => follows(due, day))) {
    return -1
  }

  gear.count(one => {
    at = one.was else return false
    cover = rig.parts[at].cover else return one.due() is not some(due) or follows(due, 0)
    if rig.parts[cover].kind == :cap {
      caps.any(((was, day)) => was == cover and (one.due() is not some(due) or follows(due, day)))
    } else {
      gear.any(
        other => other.was == cover and (one.due() is not some(due) or follows(due, other.drops))
      )
    }
  })
}

// Tries every day for each cap that's still to be placed, the earliest first.
fn best_keeping(rig: Rig, gear: [Gear], caps: [(Int, Int)], count: Int) -> Int {
  if caps.size == count { return most_kept(rig, gear, caps) }
  drops = [0] + gear.filter_map(one => one.drops) + caps.map(cap => cap.1)
  var best = -1
  for day in (caps.last()?.1 else 0) + 1..(gear.filter_map(one => one.due()).max() else 0) {
    if not drops.any(wet => follows(day, wet)) { continue }
    for was in -1..rig.parts.size {
      if was >= 0 and (rig.parts[was].kind != :cap or caps.any(cap => cap.0 == was)) { continue }
      best = max(best, best_keeping(rig, gear, caps + [(was, day)], count))
    }
  }

  best
}

// A cap isn't known by its letter, which may change, so this tries each way to match them up.
fn kept(rig: Rig, gear: [Gear], after: Rig, matched: [(Int, Int)]) -> Int {
  unmatched = List
    .filled_by(after.parts.size, at => at)
    .first_where(at => not matched.any(pair => pair.1 == at))
  if unmatched is some(now) {
    olds =
      List.filled_by(rig.parts.size, at => at).filter(at => not matched.any(pair => pair.0 == at))
    return ([-1] + olds).map(was => kept(rig, gear, after, matched + [(was, now)])).max() else 0
  }

  matched[..gear.size].count(((was, now)) => {
    was >= 0 and match (rig.parts[was].cover, after.parts[now].cover) {
      (some(old_cover), some(cover)) => matched.has((old_cover, cover))
      (old_cover, cover) => old_cover == cover
    }
  })
}

// Returns the rig that's left.
fn expect_obedience(rig: Rig, start: Start, order: Order) -> Rig {
  voyage = Voyage(rig, start)
  outcome = obey(voyage, order) catch refusal {
    expect stated_refusal(rig, order) == refusal
    return rig
  }

  (wanted, got) = (wanted_of(rig, order), gear_of(outcome.rig))
  caps = outcome.rig.parts.size - got.size
  expect stated_refusal(rig, order) is none and caps == fewest_caps(rig, wanted)
  expect got.map(one => Gear { ..one, was: none }) == wanted.map(one => Gear { ..one, was: none })

  if order.deed is :open(part) {
    now = got[wanted.find_where(one => one.was == part) else panic("it stays")].was
    expect now.map(at => outcome.rig.parts[at].hold) == some(rig.parts[part].hold)
  }

  var first = min(order.day, voyage.last_day())
  if order.deed is :move_opening(part) { first = min(first, opening_day(rig, part) else first) }
  if order.deed is :drop(part) { first = min(first, dropping_day(rig, part) else first) }
  expect outcome.track[..=first] == voyage.track[..=first]

  // With more caps than this, there are too many days to try.
  if caps <= 2 and wanted.all(one => not one.is_dry) {
    matched = List.filled_by(got.size, at => (wanted[at].was else -1, got[at].was else -1))
    expect kept(rig, wanted, outcome.rig, matched) == best_keeping(rig, wanted, [], caps)
  }

  outcome.rig
}

fn some_order(rig: Rig, edit rng: random.Rng) -> Order {
  movable = gear_of(rig).filter(one => one.opens is not none)
  var deeds: List<Deed> = [:add(Kind.all[rng.below(3)])]
  for one in movable {
    at = one.was else continue
    deeds.push(:drop(at))
    if one.opens != 0 { deeds.push(:move_opening(at)) }
  }

  days = [0] + movable.filter_map(one => one.opens) + movable.filter_map(one => one.drops)
  step = if rng.below(2) == 0 {
    [-61, -60, -1, 0, 1, 60, 61, 120, 121][rng.below(9)]
  } else {
    rng.below(260) - 80
  }

  Order { deed: deeds[rng.below(deeds.size)], day: max(1, days[rng.below(days.size)] + step) }
}

test "a run of orders agrees with the model, from any rig" (
  fittings: Fittings,
  size: u8,
  start: Start,
  seed: u32,
) {
  set_time_limit(2m)
  var rig = rig_of(fittings), rng = random.new(seed)
  while rig.parts.size > size % 7 { rig = rig.without(rng.below(rig.parts.size)) }
  for _ in 0..8 {
    rig = expect_obedience(rig, start, some_order(rig, edit rng))
  }
}

// Opens a part that isn't open, on a day at sea that's often a tie's length from some other change.
fn some_opening(voyage: Voyage, edit rng: random.Rng) -> Order? {
  gear = gear_of(voyage.rig)
  at = try (try gear.get(rng.below(max(1, gear.size)))).was
  changes = [0] + gear.filter_map(one => one.opens) + gear.filter_map(one => one.drops)
  near = changes[rng.below(changes.size)] + [-61, -60, -1, 0, 1, 60, 61][rng.below(7)]
  day = match rng.below(3) {
    0 => near
    1 => near - (voyage.rig.parts[at].hold else 0)
    else => rng.below(voyage.last_day())
  }

  if not (0 < day < voyage.last_day()) or stage_on(voyage.rig, at, day) == :open { return none }
  Order { deed: :open(at), day }
}

test "a run of orders that open the rig's own parts agrees with the model" (
  fittings: Fittings,
  size: u8,
  start: Start,
  seed: u32,
) {
  set_time_limit(2m)
  var rig = rig_of(fittings), rng = random.new(seed)
  while rig.parts.size > 1 + size % 6 { rig = rig.without(rng.below(rig.parts.size)) }
  for _ in 0..12 {
    order = some_opening(Voyage(rig, start), edit rng) else continue
    rig = expect_obedience(rig, start, order)
  }
}
