// A whole crossing, which follows from the rig, the buoy and the season, and from nothing else.
import json { Json }
import ./calendar { Season, year_days }
import ./coast { first_landfall }
import ./drift { Deployed, deployed, open_count, stated_drift }
import ./geometry { Point, distance }
import ./places { Beach, Buoy }
import ./rig { Kind, Part, Rig }
import ./ties { Stage, keeps_the_rules, never_goes_back, timetable }

// The chart stops following a duck after three years. Any tie that can dissolve has by then.
pub const longest_voyage = 3 * year_days

pub data Start { buoy: Buoy, season: Season }
Start is Json

pub type Voyage {
  pub readonly rig: Rig,
  pub readonly start: Start,
  // Each part's stage on each day, for as long as any voyage could last.
  pub readonly stages: List<List<Stage>>,
  // Where the duck is at the start of each day. The last point is where the voyage ends.
  pub readonly track: List<Point>,
  pub readonly beach: Beach?,
}
  // Three years, from day 0 to day 1,080.
  claim 2 <= @track.size <= @stages.size == 1081
  claim every day, today in @stages { keeps_the_rules(@rig.parts, @stages[..day], today) }
  claim every later in 0..@stages.size {
    every earlier in 0..later { never_goes_back(@stages[earlier], @stages[later]) }
  }
  // Each day's run is made with the gear that's open on that day, and the first land ends it all.
  claim every day in 0..@track.size - 1 {
    is_stated_run(
      @rig.parts,
      @stages[day],
      @track[day],
      @start.season.first_date() + day,
      @track[day + 1],
      if day + 2 == @track.size { @beach } else { none },
    )
  }
  claim identical(@track[0], @start.buoy.at)
  claim @beach is not none or @track.size == @stages.size

// A day's run ends where its drift does, or else on the first land that's in the way.
spec fn is_stated_run(
  parts: [Part],
  stages: [Stage],
  from: Point,
  date: Int,
  to: Point,
  beach: Beach?,
) -> Bool {
  drifted = stated_drift(parts, stages, from, date)
  match first_landfall(from, drifted) {
    some(landfall) => identical(to, landfall.at) and beach == landfall.beach
    none => identical(to, drifted) and beach is none
  }
}

pub fn Voyage.new(rig: Rig, start: Start) -> Voyage {
  claim result.rig == rig and result.start == start

  stages = timetable(rig, longest_voyage)
  var track: List<Point> = [start.buoy.at], beach: Beach? = none
  while beach is none and track.size <= longest_voyage {
    day = track.size - 1
    run = days_run(deployed(rig.parts, stages[day]), track[day], start.season.first_date() + day)
    track.push(run.to)
    beach = run.beach
  }

  Voyage { rig, start, stages, track, beach }
}

data Run { to: Point, beach: Beach? }

fn days_run(gear: Deployed, from: Point, date: Int) -> Run {
  to = gear.grip().after_a_day(from, date)
  landfall = first_landfall(from, to) else return Run { to, beach: none }
  Run { to: landfall.at, beach: landfall.beach }
}

// The day that the duck is found on a beach, or that the chart gives it up.
pub fn Voyage.last_day(self) -> Int {
  claim result + 1 == @track.size

  @track.size - 1
}

pub fn Voyage.date_on(self, day: Int) -> Int { @start.season.first_date() + day }

// Ties don't dissolve ashore, so the duck is found with the gear of its last day at sea.
pub fn Voyage.stages_on(self, day: Int) -> [Stage] {
  claim if day < @last_day() { result == @stages[day] }
  claim if day >= @last_day() { result == @stages[@last_day() - 1] }

  @stages[min(day, @last_day() - 1)]
}

pub fn Voyage.gear_on(self, day: Int) -> Deployed {
  claim result.sails == open_count(@rig.parts, @stages_on(day), :sail)
  claim result.anchors == open_count(@rig.parts, @stages_on(day), :anchor)
  claim result.weights == open_count(@rig.parts, @stages_on(day), :weight)

  deployed(@rig.parts, @stages_on(day))
}

// However the days are stepped through, to the beach and beyond, dropped gear isn't seen again.
pub proof fn shown_gear_never_returns(voyage: Voyage, earlier: Size, later: Size) {
  require earlier <= later
  claim never_goes_back(voyage.stages_on(earlier), voyage.stages_on(later))
}

// Where the duck is at a time between two days.
pub fn Voyage.position_at(self, time: F64) -> Point {
  day = time.floor().to_int_clamped(0, @last_day() - 1)
  @track[day].mix(@track[day + 1], (time - F64(day)).clamp(0.0, 1.0))
}

pub fn Voyage.leagues_by(self, day: Int) -> Int {
  var leagues = 0.0
  for i in 0..day { leagues += distance(@track[i], @track[i + 1]) }
  leagues.round().to_int_clamped()
}

pub spec fn have_same_gear(one: Voyage, other: Voyage, day: Int) -> Bool {
  every kind: Kind {
    kind == :cap
      or open_count(one.rig.parts, one.stages[day], kind)
        == open_count(other.rig.parts, other.stages[day], kind)
  }
}

// Through this day, two ducks are in the very same places, and if one has landed so has the other.
pub spec fn share_a_course(one: Voyage, other: Voyage, through: Int) -> Bool {
  min(through + 1, one.track.size) == min(through + 1, other.track.size)
    and (every day in 0..min(through + 1, one.track.size) {
      identical(one.track[day], other.track[day])
    })
    and (through + 1 < min(one.track.size, other.track.size)
      or (one.track.size == other.track.size and one.beach == other.beach))
}

pub proof fn same_gear_gives_same_course(one: Voyage, other: Voyage, through: Int) {
  require one.start == other.start, 0 <= through <= 1081
  require every day in 0..through { have_same_gear(one, other, day) }
  claim share_a_course(one, other, through)

  if through > 0 { same_gear_gives_same_course(one, other, through - 1) }
}
