// The voyage that's on the desk.
import ../rules/errands { Errand }
import ../rules/journal { journal }
import ../rules/rig { Kind, Part, Rig, most_parts }
import ../rules/voyage { Start, Voyage }

pub var errand = Errand.soap
pub live puzzle = @errand.puzzle()
pub live goal = @puzzle?.goal
pub live start = @puzzle?.start else Start { buoy: :west, season: :spring }
pub var rig = Errand.soap.puzzle()?.first_rig else Rig {}
pub live voyage = Voyage(@rig, @start)
pub live entries = journal(@voyage)

pub live has_room = @rig.parts.size < most_parts

pub fn add_part(kind: Kind) {
  if @has_room { @rig = @rig.with_part(Part { kind }) }
}

pub fn remove_part(at: Int) { @rig = @rig.without(at) }

pub fn replace_part(at: Int, part: Part) { @rig = @rig.with_replaced(at, part) }
