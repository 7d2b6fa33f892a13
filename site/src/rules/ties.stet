// How the ties dissolve, day by day, and what that does to each part.
import ./rig { Part, Rig }

pub type Stage = folded | open | dropped

// Whether the sea can reach a part's outermost tie, given the stage that each part is at.
pub fn is_exposed(part: Part, stages: [Stage]) -> Bool {
  part.cover is not some(cover) or stages.get(cover) == Stage.dropped
}

// Whether the sea can reach the tie that holds the part on, which is inside its fold.
fn is_hold_exposed(part: Part, at: Int, stages: [Stage]) -> Bool {
  is_exposed(part, stages) and stages.get(at) != Stage.folded
}

// How many days each of a part's ties has been wet.
data Soaking { fold: Int = 0, hold: Int = 0 }

fn stage_of(part: Part, soaking: Soaking) -> Stage {
  if part.fold is some(days) and soaking.fold < days { return :folded }
  if part.hold is some(days) and soaking.hold >= days { :dropped } else { :open }
}

// Each part's stage on each day, from day 0, which is the launch, to `last_day`.
pub fn timetable(rig: Rig, last_day: u16) -> List<List<Stage>> {
  claim result.size == last_day + 1
  claim every day, stages in result { keeps_the_rules(rig.parts, result[..day], stages) }

  // Dropped gear never returns, and nothing folds itself up again.
  claim every later in 0..result.size {
    every earlier in 0..later { never_goes_back(result[earlier], result[later]) }
  }

  var days = List<List<Stage>>()
  var soakings = List.filled(rig.parts.size, Soaking {})
  for today in 0..=Int(last_day) {
    invariant days.size == today and soakings.size == rig.parts.size
    invariant every at, part in rig.parts {
      soakings[at].fold == wet_fold_days(part, days)
        and soakings[at].hold == wet_hold_days(part, at, days)
        and (stage_of(part, soakings[at]) != :folded or soakings[at].hold == 0)
    }

    invariant every day, stages in days { keeps_the_rules(rig.parts, days[..day], stages) }
    invariant every stages in days {
      every at, part in rig.parts { can_become(stages[at], stage_of(part, soakings[at])) }
    }

    stages = List.filled_by(rig.parts.size, at => stage_of(rig.parts[at], soakings[at]))
    soakings = List.filled_by(rig.parts.size, at => soak(rig.parts[at], at, soakings[at], stages))
    days.push(stages)
  }

  days
}

fn soak(part: Part, at: Int, soaking: Soaking, stages: [Stage]) -> Soaking {
  Soaking {
    fold: soaking.fold + (if is_exposed(part, stages) { 1 } else { 0 }),
    hold: soaking.hold + (if is_hold_exposed(part, at, stages) { 1 } else { 0 }),
  }
}

// The rules of ties, for one day. A tie is gone exactly when it has been wet for its stated number
// of the earlier days, and a day counts only if nothing covered the tie.
pub spec fn keeps_the_rules(parts: [Part], earlier: [List<Stage>], today: [Stage]) -> Bool {
  today.size == parts.size and every at, part in parts {
    (today[at] == :folded) == (part.fold is some(days) and wet_fold_days(part, earlier) < days)
      and (today[at] == :dropped)
        == (part.hold is some(days) and wet_hold_days(part, at, earlier) >= days)
  }
}

spec fn is_bare(part: Part, stages: [Stage]) -> Bool {
  match part.cover {
    none => true
    some(cover) => stages.get(cover) == Stage.dropped
  }
}

spec fn wet_fold_days(part: Part, days: [List<Stage>]) -> Int {
  days.count(stages => is_bare(part, stages))
}

spec fn wet_hold_days(part: Part, at: Int, days: [List<Stage>]) -> Int {
  days.count(stages => is_bare(part, stages) and stages.get(at) != Stage.folded)
}

pub spec fn never_goes_back(earlier: [Stage], later: [Stage]) -> Bool {
  earlier.size == later.size and every at, stage in earlier { can_become(stage, later[at]) }
}

spec fn can_become(earlier: Stage, later: Stage) -> Bool {
  (earlier != :dropped or later == :dropped) and (earlier == :folded or later != :folded)
}
