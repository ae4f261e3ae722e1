// What the claims about a surface's box mean.
part of surface

// Whether `inner` is within every box that holds the scanner and the echoes.
spec fn is_within_any_box(
  inner: Bounds<F64>,
  rings: [Ring],
  azimuths: [Direction],
  pose: Pose<F64>,
) -> Bool {
  every box: Bounds<F64> {
    if holds_echoes(box, rings, azimuths, pose) {
      box.contains_point(inner.low) and box.contains_point(inner.high)
    }
  }
}

spec fn holds_echoes(
  box: Bounds<F64>,
  rings: [Ring],
  azimuths: [Direction],
  pose: Pose<F64>,
) -> Bool {
  box.contains_point(pose.at) and every ring in rings {
    every step in 0..ring.readings.size { holds_echo(box, ring, step, azimuths, pose) }
  }
}

spec fn holds_echo(
  box: Bounds<F64>,
  ring: Ring,
  step: Int,
  azimuths: [Direction],
  pose: Pose<F64>,
) -> Bool {
  (some(range), some(azimuth)) = (ring.readings.get(step), azimuths.get(step)) else return false
  range == 0
    or (is_bounded(pose)
      and box.contains_point(wall_point(pose, polar_direction(ring), azimuth, range)))
}
