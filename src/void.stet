// Measures the void that a scan's surface encloses.
import extra/space { Bounds }
import ./ring { Ring }
import ./scan { Scan }
import ./surface { Point, Surface }

// The volume is in cubic meters, and the box is in mine coordinates.
pub data Void { volume: F64, bounds: Bounds<F64> }

pub fn measure(scan: Scan) -> Void {
  claim not (result.volume < 0.0)

  enclosed_by(Surface.of(scan))
}

// The scanner sees all of the surface, so the tetrahedra between it and the triangles fill the void
// and don't overlap.
fn enclosed_by(surface: Surface) -> Void {
  scanner = surface.scanner()
  var volume = 0.0, bounds = Bounds.empty<F64>()
  surface.each_triangle((a, b, c) => {
    invariant not (volume < 0.0)

    volume += tetrahedron_volume(scanner, a, b, c)
    bounds = bounds.expand_to_point(a).expand_to_point(b).expand_to_point(c)
  })

  Void { volume, bounds }
}

fn tetrahedron_volume(apex: Point, a: Point, b: Point, c: Point) -> F64 {
  (a - apex).dot((b - apex).cross(c - apex)).abs() / 6.0
}

// Whether `rotated` is `ring`, begun some steps further around.
spec fn is_rotation(ring: Ring, rotated: Ring, steps: Int) -> Bool {
  0 <= steps < ring.readings.size
    and rotated.polar_angle == ring.polar_angle
    and rotated.start == (ring.start + steps) % ring.readings.size
    and rotated.readings == ring.readings[steps..] + ring.readings[..steps]
}

// Any of the rings may be rotated, each by its own number of steps, and not a bit changes.
pub proof fn rotation_changes_nothing(scan: Scan, rotated: Scan, steps: [Int]) {
  require rotated.header == scan.header
  require rotated.rings.size == scan.rings.size, steps.size == scan.rings.size
  require every i, ring in scan.rings { is_rotation(ring, rotated.rings[i], steps[i]) }

  claim identical(measure(rotated), measure(scan))
}
