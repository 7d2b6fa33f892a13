// The rigs and voyages that tests share.
import ./rig { Days, Kind, Part, Rig }
import ./voyage { Start, Voyage }

// Errand 1 starts here, and so does the open sea until another start is chosen.
pub const tap_point_in_spring = Start { buoy: :west, season: :spring }

pub fn sailed(rig: Rig) -> Voyage { Voyage(rig, tap_point_in_spring) }

// The voyage that a first visit shows.
pub fn first_voyage() -> Voyage { sailed(first_rig) }

// A generated Rig seldom has many parts or a cover that drops, and these often do.
pub data Fitting { kind: Kind, fold: Days?, hold: Days?, cover: u8 }
pub type Fittings = [Fitting; 6]

pub fn rig_of(fittings: Fittings) -> Rig {
  Rig {
    parts: List.filled_by(6, at => {
      Fitting { kind, fold, hold, cover } = fittings[at]
      other = Int(cover) % 12
      Part {
        kind,
        fold: if kind == :cap { none } else { fold },
        hold,
        cover: if other < 6 and other != at { other } else { none },
      }
    }),
  }
}

// Each part is under the one before, so the last tie goes on day 720, as late as any can.
pub const slowest_rig = Rig {
  parts: List.filled_by(6, at => Part {
    kind: :weight,
    fold: 60,
    hold: 60,
    cover: if at == 0 { none } else { at - 1 },
  }),
}

// Twelve transformations, which is the most that there can be, on days 1 to 12.
pub const busiest_rig = Rig {
  parts: List.filled_by(6, at => Part { kind: Kind.all[at % 3], fold: at + 1, hold: 6 }),
}

// The rig that a first visit shows, which lands on Sponge Atoll on day 304.
pub const first_rig = Rig {
  parts: [Part { kind: :sail, hold: 24 }, Part { kind: :anchor, fold: 10, cover: 0 }],
}

// From Tap Point in spring, this lands on Pumice Rock on day 143.
pub const pumice_rig = Rig {
  parts: [
    Part { kind: :sail, hold: 43 },
    Part { kind: :anchor, fold: 10, hold: 40, cover: 0 },
    Part { kind: :weight, fold: 20, cover: 1 },
  ],
}

// From there, this transforms eight times in a fortnight, and then circles the Plughole for good.
pub const circling_rig = Rig {
  parts: [
    Part { kind: :sail, hold: 5 },
    Part { kind: :anchor, fold: 3, hold: 4 },
    Part { kind: :weight, fold: 2, hold: 9 },
    Part { kind: :sail, fold: 2, hold: 3, cover: 0 },
    Part { kind: :anchor, fold: 12 },
    Part { kind: :weight, fold: 14 },
  ],
}

// Six parts, of which the last four are folded. Sail D opens last, on day 120.
pub const full_rig = Rig {
  parts: [
    Part { kind: :anchor },
    Part { kind: :weight },
    Part { kind: :anchor, fold: 40, hold: 30 },
    Part { kind: :sail, fold: 50, cover: 2 },
    Part { kind: :sail, fold: 45 },
    Part { kind: :weight, fold: 55 },
  ],
}
