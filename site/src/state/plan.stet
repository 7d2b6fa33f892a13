// The voyage that's on the desk.
import ../rules/errands { Errand }
import ../rules/journal { journal }
import ../rules/rig { Rig }
import ../rules/voyage { Start, Voyage }

pub var errand = Errand.soap
pub live puzzle = @errand.puzzle()
pub live goal = @puzzle?.goal
pub live start = @puzzle?.start else Start { buoy: :west, season: :spring }
pub var rig = Errand.soap.puzzle()?.first_rig else Rig {}
pub live voyage = Voyage(@rig, @start)
pub live entries = journal(@voyage)
