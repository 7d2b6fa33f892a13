// Works out the ties, covers and caps that make each part open and drop on the days that are
// wanted.
//
// A tie lasts from 1 to 60 days, so one that has to go on day 100 needs a cover that drops on a day
// from 40 to 99. Once every part's cover is chosen, the ties follow by subtraction. So this is a
// search for covers:
//
// 1. Each part has a Wish, which is the days that are wanted for it, and how it's tied now.
// 2. `retied` begins with the fewest caps that might do, and adds one at a time. If the rig has
//    more than that, it tries each choice of the caps to keep.
// 3. `improve` takes the parts in order, and tries each cover for each. One such choice is a Link,
//    and those that have been made so far are a Stack.
// 4. The parts under a cover have a Need, which is the days on which that cover may drop. Gear has
//    its own day, which meets the need or doesn't. A cap can be given any day, so it passes the
//    need on to its own cover, a tie earlier. A Stack with a need that can't be met is abandoned.
// 5. Of the whole Stacks, the one that's worth most wins, by leaving the most parts the covers that
//    they had. `Stack.rig` then works out its ties.
import ./rig { Days, Part, Rig, longest_tie, most_parts }
import ./timing { Timing }

// What's wanted of a part, and how it's tied now, unless it's new. A cap's days may give way.
data Wish { timing: Timing, present: Part? }

// `timings` has one for each of the rig's parts, and then for any new one. Returns none if the duck
// has no room for the caps that they need.
pub fn retied(rig: Rig, timings: [Timing]) -> Rig? {
  var wishes =
    List.filled_by(timings.size, at => Wish { timing: timings[at], present: rig.parts.get(at) })
  gear = timings.filter(timing => timing.kind != :cap)
  for size in gear.size + caps_for_waits(gear)..=most_parts {
    while wishes.size < size {
      wishes.push(Wish { timing: Timing { kind: :cap, opens: 0, drops: none }, present: none })
    }

    var stack = Stack { wishes: copy wishes }, best: Stack? = none
    for aboard in selections(wishes, size) { improve(edit stack, aboard, edit best) }
    if best is some(found) { return found.rig() }
  }

  none
}

// The day that a part's outermost tie has to go.
fn first_tie_goes(wanted: Timing) -> Int? {
  if wanted.opens == 0 { wanted.drops } else { wanted.opens }
}

// No rig can do with fewer caps than this, which puts off each one for as long as it can. Keeping
// ties dry for good may take one more.
fn caps_for_waits(gear: [Timing]) -> Int {
  var drops: List<Int> = [0] + gear.filter_map(timing => timing.drops), caps = 0
  for due in gear.filter_map(first_tie_goes).sorted() {
    latest = drops.filter(day => day < due).max() else panic("no tie goes before day 1")
    more = (due - latest - 1) / longest_tie
    drops.push(latest + more * longest_tie)
    caps += more
  }

  caps
}

// Each way to choose `size` of the parts, leaving out only caps. A number's bits say which parts
// are aboard, with the first part as the lowest, so counting upward goes through every choice. It
// also comes first to those that keep the earlier caps, and of two that are as good the first
// stands.
fn selections(wishes: [Wish], size: Int) -> List<List<Int>> {
  places = List.filled_by(wishes.size, at => at)
  every_choice =
    List.filled_by(1 << wishes.size, bits => places.filter(at => (bits >> at) & 1 == 1))
  every_choice.filter(aboard => {
    aboard.size == size and places.all(at => aboard.has(at) or wishes[at].timing.kind == :cap)
  })
}

// When a cover has to drop, for the sake of the parts under it.
type Need = any_time | never_drops | between(from: Int, to: Int) | impossible

fn Need.with_also(self, other: Need) -> Need {
  match (self, other) {
    (:any_time, _) => other
    (_, :any_time) | (:never_drops, :never_drops) => self
    (:between(from, to), :between(other_from, other_to)) if from <= other_to and other_from <= to =>
      :between(max(from, other_from), min(to, other_to))
    else => :impossible
  }
}

fn Need.is_met_by(self, drops: Int?) -> Bool {
  match self {
    :any_time => true
    :never_drops => drops is none
    :between(from, to) => drops is some(day) and from <= day <= to
    :impossible => false
  }
}

// A part and its cover, by their places among the wishes.
data Link { part: Int, cover: Int? }

// The covers that have been chosen so far.
data Stack { wishes: List<Wish>, links: List<Link> = [] }

// Tries each cover for each of the remaining parts, and keeps the stack that changes the least.
fn improve(edit stack: Stack, aboard: [Int], edit best: Stack?) {
  remaining = aboard[stack.links.size..]

  // Even if all the remaining parts kept their covers, this stack would be no better.
  if best is some(rival)
      and stack.worth() + remaining.sum(at => stack.wishes[at].worth()) <= rival.worth() {
    return
  }

  part = remaining.first() else {
    best = copy stack
    return
  }

  // New caps are all alike, so each is only tried under the parts before it.
  is_new_cap = stack.is_cap(part) and stack.wishes[part].present is none
  others = aboard.filter(at => at < part or (at > part and not is_new_cap))

  // Of two choices that are as good, the first stands: its own cover, none, or the latest part.
  covers: List<Int?> = [none] + others.reversed().map(at => some(at))
  for cover in covers.sorted_by(cover => not stack.is_kept(Link { part, cover })) {
    stack.links.push(Link { part, cover })
    if stack.can_be_tied() { improve(edit stack, aboard, edit best) }
    _ = stack.links.pop()
  }
}

// What it's worth that a part keeps its cover. One piece of gear outweighs all the caps.
fn Wish.worth(self) -> Int {
  if @present is none { 0 } else if @timing.kind == :cap { 1 } else { most_parts }
}

fn Stack.worth(self) -> Int {
  @links.sum(link => if @is_kept(link) { @wishes[link.part].worth() } else { 0 })
}

fn Stack.is_kept(self, link: Link) -> Bool {
  @wishes[link.part].present is some(part) and part.cover == link.cover
}

fn Stack.is_cap(self, part: Int?) -> Bool { part is some(at) and @wishes[at].timing.kind == :cap }

fn Stack.cover_of(self, part: Int) -> Int? {
  try (try @links.first_where(link => link.part == part)).cover
}

fn Stack.can_be_tied(self) -> Bool {
  // A loop of covers can come in a shared rig, and may stay, but not one of caps.
  @links.all(
    link => (@is_kept(link) and not (@is_cap(link.part) and @is_cap(link.cover)))
      or not @is_in_loop(link.part)
  )
    and @links.all(link => {
      need = @need_of(link.cover)
      if @is_cap(link.cover) { need != :impossible } else { need.is_met_by(@bares_on(link.cover)) }
    })
}

fn Stack.is_in_loop(self, part: Int) -> Bool {
  var at = part
  for _ in @links {
    at = @cover_of(at) else return false
    if at == part { return true }
  }

  false
}

// What the parts under a cover need of it. A cap passes their need on to its own cover.
fn Stack.need_of(self, cover: Int?) -> Need {
  var need = Need.any_time
  for link in @links {
    if link.cover != cover { continue }
    own = if @is_cap(link.part) {
      @need_of(link.part).one_tie_earlier()
    } else {
      @wishes[link.part].need()
    }

    need = need.with_also(own)
  }

  need
}

fn Need.one_tie_earlier(self) -> Need {
  if self is :between(from, to) { :between(from - longest_tie, to - 1) } else { :any_time }
}

fn Wish.need(self) -> Need {
  if first_tie_goes(@timing) is some(day) { return Need.between(day, day).one_tie_earlier() }
  if @timing.opens is none or @present?.hold is not none { :never_drops } else { :any_time }
}

// The day that the ties under a cover get wet. A cap keeps its day as nearly as it can, and a new
// one lasts as long as it can.
fn Stack.bares_on(self, cover: Int?) -> Int? {
  at = cover else return 0
  if not @is_cap(at) { return @wishes[at].timing.drops }
  :between(from, to) = @need_of(at) else return none
  wet = try @bares_on(@cover_of(at))
  (@wishes[at].timing.drops else to).clamp(max(from, wet + 1), min(to, wet + longest_tie))
}

fn Stack.rig(self) -> Rig {
  aboard = @links.map(link => link.part)
  Rig {
    parts: @links.map(link => Part {
      ..@tied(link),
      cover: link.cover.map(cover => Int(aboard.find(cover) else panic("a cover is aboard"))),
    }),
  }
}

fn Stack.tied(self, link: Link) -> Part {
  Wish { timing, present } = @wishes[link.part]
  kind = timing.kind
  if kind != :cap and @wishes[link.part].need() == :never_drops {
    return present else panic("a new part has no dry ties")
  }

  (opens, drops) = (timing.opens else panic("its fold is wet"), @bares_on(link.part))
  if opens == 0 and drops is none { return Part { kind } }
  wet = @bares_on(link.cover) else panic("its cover drops")
  Part {
    kind,
    fold: if opens > 0 { Days(opens - wet) } else { none },
    hold: drops.map(day => Days(day - max(opens, wet))),
  }
}
