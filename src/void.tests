import math { pi }
import vectors { vec3 }
import ./logger { Sample, level, octahedron, origin }
import ./scan { Header, Position, Tilt }

// Scans a void with a reading at each degree. `range` gives the meters to the wall in a direction.
fn survey(polar_degrees: [Int], range: fn(Point) -> F64) -> Scan {
  rings = polar_degrees.map(degrees => {
    polar = F64(degrees).to_radians()
    readings = List.filled_by(360, step => {
      azimuth = F64(step).to_radians()
      ray = vec3(polar.sin() * azimuth.cos(), polar.sin() * azimuth.sin(), polar.cos())
      u32((range(ray) * 1000.0).round().to_int() else panic("the wall is near"))
    })

    Ring { polar_angle: u16(degrees * 10), start: 0, readings }
  })

  Scan { header: Header { readings_per_ring: 360, position: origin, tilt: level }, rings }
}

fn degrees(first: Int, last: Int) -> List<Int> { List.filled_by(last - first + 1, i => first + i) }

// A stope of 30 by 20 by 40 m, with the scanner off center and near the roof.
const stope = Bounds { low: vec3(-10.0, -8.0, -35.0), high: vec3(20.0, 12.0, 5.0) }

fn range_in_stope(ray: Point) -> F64 {
  exits = stope.low.over(ray).max(stope.high.over(ray))
  min(exits.x, min(exits.y, exits.z))
}

fn is_near(actual: Bounds<F64>, expected: Bounds<F64>, meters: F64) -> Bool {
  (actual.low - expected.low).length() < meters and (actual.high - expected.high).length() < meters
}

test "an octahedron, worked by hand" {
  void = measure(octahedron(3000))
  expect void.volume == 36.0
  expect void.bounds == Bounds { low: vec3(-3.0, -3.0, -3.0), high: vec3(3.0, 3.0, 3.0) }
}

test "a sphere is measured to within 0.02%" {
  volume = measure(survey(degrees(0, 180), _ => 10.0)).volume
  expect (volume / (4000.0 * pi / 3.0) - 1.0).abs() < 0.0002
}

test "a box is measured to within 0.1%, even if the scanner can't look straight up or down" {
  void = measure(survey(each(degrees(0, 180), degrees(30, 170)), range_in_stope))
  expect (void.volume / 24_000.0 - 1.0).abs() < 0.001
  expect is_near(void.bounds, stope, 0.002)
}

test "rings that are all on one side of the scanner make a cone with its tip there" {
  // The rings are on a floor or a roof 10 m away, and the widest has a radius of 10 m.
  scan = survey(each(degrees(135, 170), degrees(10, 45)), ray => 10.0 / ray.z.abs())
  expect (measure(scan).volume / (1000.0 * pi / 3.0) - 1.0).abs() < 0.0002
}

test "the box follows the scanner's position and tilt, and the volume doesn't" {
  upright = survey(degrees(0, 180), range_in_stope)
  position = Position { east: 500_000_000, north: 7_000_000_000, elevation: -800_000 }
  header = Header { ..upright.header, position, tilt: Tilt { ..level, roll: 90_000 } }
  void = measure(Scan { header, rings: upright.rings })

  expect (void.volume - measure(upright).volume).abs() < 0.001
  low = vec3(499_990.0, 6_999_995.0, -808.0)
  expect is_near(void.bounds, Bounds { low, high: low + vec3(30.0, 40.0, 20.0) }, 0.002)
}

test "a volume is a number, and fits in its box" (sample: Sample) {
  void = measure(Sample { ..sample, position: origin }.to_scan())
  size = void.bounds.size()
  rounding = 1e-12 * size.length().powi(3)
  expect 0.0 <= void.volume <= size.x * size.y * size.z + rounding

  moved = measure(sample.to_scan())
  expect moved.volume.is_finite() and moved.bounds.size().is_finite()
}

test "the shortest and the longest readings" {
  expect measure(octahedron(0)).volume == 0.0
  expect (measure(octahedron(u32.max_value())).volume / 1.0563755e20 - 1.0).abs() < 1e-6
}

test "starting a ring at another angle changes nothing" (sample: Sample, which: u8, by: u8) {
  scan = sample.to_scan()
  var rings = copy scan.rings
  index = Int(which) % rings.size
  Ring { polar_angle, start, readings } = scan.rings[index]
  steps = Int(by) % readings.size
  rings[index] = Ring {
    polar_angle,
    start: u16((start + steps) % readings.size),
    readings: readings[steps..] + readings[..steps],
  }

  expect measure(Scan { header: scan.header, rings }) == measure(scan)
}
