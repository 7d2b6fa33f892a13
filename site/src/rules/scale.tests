import ./rig { Rig }
import ./samples { Fittings, circling_rig, pumice_rig, rig_of, sailed }
import ./voyage { Start }

fn scale_of(rig: Rig) -> Scale { Scale(sailed(rig)) }

test "the later days are squeezed only when the earlier ones need it, and by no more than that" {
  expect scale_of(pumice_rig) == Scale { last_change: 113, last_day: 143, stretch: 1 }
  expect scale_of(circling_rig) == Scale { last_change: 14, last_day: 1080, stretch: 30 }
  expect scale_of(Rig {}).last_change == 0 and scale_of(Rig {}).is_even()
}

test "the cursor stands at its day's tick, and dragging it there finds that day" (
  fittings: Fittings,
  start: Start,
) {
  scale = Scale(Voyage(rig_of(fittings), start))
  (change, last) = (scale.last_change, scale.last_day)
  for day in [0, change / 2, change, change + 1, (change + last) / 2, last] {
    share = scale.share_at(F64(day))
    expect share.is_near(F64(scale.ticks_to(day)) / F64(scale.ticks_to(last)), 1e-12)
    expect scale.day_at(share) == day
    if day < last {
      expect scale.day_at(scale.share_at(F64(day) + 0.4)) == day
      expect scale.day_at(scale.share_at(F64(day) + 0.6)) == day + 1
    }
  }

  expect scale.day_at(-0.2) == 0 and scale.day_at(1.2) == last
}
