// Measures the void that a scan's surface encloses.
import extra/space { Bounds }
import ./ring { Ring }
import ./scan { Scan }
import ./surface { Point, Surface, is_within }

// The volume is in cubic meters, and the box is in mine coordinates. `unseen_percent` is the share
// of the surface's area that wasn't measured.
pub data Void { volume: F64, bounds: Bounds<F64>, unseen_percent: F64 }

// In square meters. A surface with less area than this counts as wholly unseen.
const min_area = 1.0

// These two are for the proofs, and no real void comes near them. No triangle adds more than
// `max_part` to a volume or an area, since its corners are within 2e13 m of the origin. At
// `max_total`, floats are 1.1e43 apart, so adding a part rounds back down to the same total. No sum
// can pass it, then, however many triangles there are, and so none is infinite.
const max_part = 1e41
pub const max_total = 1e59

// The scanner sees all of the surface, so the tetrahedra between it and the triangles fill the void
// and don't overlap.
pub fn measure(scan: Scan) -> Void {
  claim 0.0 <= result.volume <= max_total
  claim 0.0 <= result.unseen_percent <= 100.0
  claim identical(result.bounds, Surface.of(scan).bounds())

  surface = Surface.of(scan)
  var volume = 0.0, seen = 0.0, unseen = 0.0
  surface.each_triangle((a, b, c, unseen_thirds) => {
    invariant 0.0 <= volume <= max_total and 0.0 <= seen <= max_total and 0.0 <= unseen <= max_total

    volume = add_part(volume, tetrahedron_volume(surface.scanner(), a, b, c))
    third = triangle_area(a, b, c) / 3.0
    seen = add_part(seen, third * F64(3 - unseen_thirds))
    unseen = add_part(unseen, third * F64(unseen_thirds))
  })

  Void { volume, bounds: surface.bounds(), unseen_percent: percent_unseen(seen, unseen) }
}

// The comment on `max_total` says why this claim holds.
fn add_part(total: F64, part: F64) -> F64 {
  proved require 0.0 <= total <= max_total, 0.0 <= part <= max_part
  claim 0.0 <= result <= max_total

  total + part
}

fn percent_unseen(seen: F64, unseen: F64) -> F64 {
  proved require 0.0 <= seen <= max_total, 0.0 <= unseen <= max_total
  claim 0.0 <= result <= 100.0

  area = seen + unseen
  if area < min_area { return 100.0 }

  // Dividing first keeps rounding from taking the result past 100.
  prove unseen <= area
  unseen / area * 100.0
}

fn triangle_area(a: Point, b: Point, c: Point) -> F64 {
  proved require is_within(a, 2e13), is_within(b, 2e13), is_within(c, 2e13)
  claim 0.0 <= result <= 1e29

  (b - a).cross(c - a).length() / 2.0
}

fn tetrahedron_volume(apex: Point, a: Point, b: Point, c: Point) -> F64 {
  proved require is_within(apex, 2e13), is_within(a, 2e13), is_within(b, 2e13), is_within(c, 2e13)
  claim 0.0 <= result <= max_part

  (a - apex).dot((b - apex).cross(c - apex)).abs() / 6.0
}

// Whether `rotated` is `ring`, begun some steps further around.
pub spec fn is_rotation(ring: Ring, rotated: Ring, steps: Int) -> Bool {
  0 <= steps < ring.readings.size
    and rotated.polar_angle == ring.polar_angle
    and rotated.start == (ring.start + steps) % ring.readings.size
    and rotated.readings == ring.readings[steps..] + ring.readings[..steps]
}

// Any of the rings may be rotated, each by its own number of steps, and not a bit changes.
pub proof fn rotation_changes_nothing(scan: Scan, rotated: Scan, steps: [Int]) {
  require rotated.header == scan.header
  require rotated.rings.size == scan.rings.size, steps.size == scan.rings.size
  require every i, ring in scan.rings { is_rotation(ring, rotated.rings[i], steps[i]) }

  claim identical(Surface.of(rotated), Surface.of(scan))
  claim if measure(scan) returns void { identical(measure(rotated), void) }
}
