// The corners in order, with the first again at the end.
pub fn outline(patch: Patch) -> List<Point> {
  [(-0.5, -0.5), (0.5, -0.5), (0.5, 0.5), (-0.5, 0.5), (-0.5, -0.5)].map(((x, y)) => {
    patch.middle + point(x * patch.width, y * patch.height).rotate(heading(patch.angle))
  })
}

// A point for each league round a patch's edge.
pub fn rim(patch: Patch) -> List<Point> {
  corners = outline(patch)
  List
    .filled_by(4, side => {
      steps = (corners[side + 1] - corners[side]).length().ceil().to_int_clamped()
      List.filled_by(steps, step => corners[side].mix(corners[side + 1], F64(step) / F64(steps)))
    })
    .flat_map(points => points)
}

fn holds(patch: Patch, at: Point, margin: F64) -> Bool {
  unturned = (at - patch.middle).rotate(heading(-patch.angle))
  unturned.x.abs() <= patch.width / 2.0 + margin and unturned.y.abs() <= patch.height / 2.0 + margin
}

// A slow way to tell whether two patches meet, or come within a margin of it.
pub fn meets(one: Patch, other: Patch, margin: F64 = 0.0) -> Bool {
  rim(one).any(at => holds(other, at, margin)) or rim(other).any(at => holds(one, at, margin))
}

test "patches touch when they share a point, however they're turned" {
  tag = Patch { middle: point(0.0, 0.0), width: 74.0, height: 24.0 }
  angle = each(0.0, -32.0, 38.0, 90.0).to_radians()
  for x in -14..=14 {
    for y in -10..=10 {
      middle = point(F64(x) * 9.0 + 0.3, F64(y) * 9.0 + 0.3)
      name = Patch { middle, width: 150.0, height: 20.0, angle }
      expect tag.touches(name) == name.touches(tag)
      expect if tag.touches(name) { meets(tag, name, margin: 1.0) } else { not meets(tag, name) }
    }
  }
}
