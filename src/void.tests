import math { pi }
import vectors { vec3 }
import ./logger { Sample, level, octahedron, octahedron_with, origin, ring_at }
import ./report
import ./scan { Header, Position, Tilt }
import ./surveyor { degrees, range_in_stope, range_to_far_side, stope, survey, survey_stope }

// Scans the stope with these pockets in its walls. A ray only enters one through its mouth.
fn survey_with_pockets(pockets: [Bounds<F64>]) -> Scan {
  survey(degrees(0, 180), ray => {
    to_wall = range_in_stope(ray)
    behind_wall = ray * (to_wall + 1e-6)
    pocket = pockets.first_where(each => each.contains_point(behind_wall)) else return to_wall
    range_to_far_side(pocket, ray)
  })
}

fn overbreak(void: Void) -> F64 { void.volume - measure(survey_with_pockets([])).volume }

fn is_near(actual: Bounds<F64>, expected: Bounds<F64>, meters: F64) -> Bool {
  (actual.low - expected.low).length() < meters and (actual.high - expected.high).length() < meters
}

test "an octahedron, worked by hand" {
  void = measure(octahedron(3000))
  expect void.volume == 36.0 and void.unseen_percent == 0.0
  expect void.bounds == Bounds { low: vec3(-3.0, -3.0, -3.0), high: vec3(3.0, 3.0, 3.0) }
}

test "a sphere is measured to within 0.02%" {
  volume = measure(survey(degrees(0, 180), _ => 10.0)).volume
  expect (volume / (4000.0 * pi / 3.0) - 1.0).abs() < 0.0002
}

test "a box is measured to within 0.1%, even if the scanner can't look straight up or down" {
  void = measure(survey_stope(each(degrees(0, 180), degrees(30, 170)), origin))
  expect (void.volume / 24_000.0 - 1.0).abs() < 0.001
  expect is_near(void.bounds, stope, 0.002)
}

test "a star with four notches, worked by hand" {
  Scan { header, rings } = octahedron(3000)
  star = rings.map(ring => Ring {
    ..ring,
    readings: List.filled_by(
      8,
      i => u32(if ring.polar_angle == 900 and i % 2 == 1 { 1000 } else { 3000 }),
    ),
  })

  // Two pyramids, 3 m high, stand on eight triangles that have sides of 3 m and 1 m at 45 degrees.
  // With its notches filled in, this would be the octahedron of 36 m3.
  void = measure(Scan { header: Header { ..header, readings_per_ring: 8 }, rings: star })
  expect (void.volume - 12.0 * F64(2).sqrt()).abs() < 1e-9
}

test "an hourglass, worked by hand" {
  rings: List<Ring> = [
    Ring { polar_angle: 600, start: 0, readings: List.filled(4, 4000) },
    Ring { polar_angle: 900, start: 0, readings: List.filled(4, 1000) },
    Ring { polar_angle: 1200, start: 0, readings: List.filled(4, 4000) },
  ]

  // Each half is a frustum, 2 m high, between squares of 24 m2 and 2 m2.
  half = 2.0 / 3.0 * (24.0 + 2.0 + F64(24 * 2).sqrt())
  expect (measure(Scan { header: octahedron(1).header, rings }).volume - 2.0 * half).abs() < 1e-9
}

test "pockets in the walls and the roof add their own volume, to within 1%" {
  east = Bounds { low: vec3(20.0, -4.0, -4.0), high: vec3(26.0, 4.0, 4.0) }
  south = Bounds { low: vec3(-3.0, -12.0, -3.0), high: vec3(3.0, -8.0, 3.0) }
  roof = Bounds { low: vec3(-2.0, -2.0, 5.0), high: vec3(2.0, 2.0, 8.0) }
  void = measure(survey_with_pockets([east, south, roof]))

  expect (overbreak(void) / (384.0 + 144.0 + 48.0) - 1.0).abs() < 0.01
  expected = Bounds { low: vec3(-10.0, -12.0, -35.0), high: vec3(26.0, 12.0, 8.0) }
  expect is_near(void.bounds, expected, 0.002)
}

test "the part of a pocket that's hidden from the scanner isn't counted" {
  pocket = Bounds { low: vec3(20.0, 5.0, -4.0), high: vec3(28.0, 11.0, 4.0) }

  // The pocket's near edge casts a shadow that's 2 m wide at its back, 8 m further in.
  hidden = 8.0 * 2.0 / 2.0 * 8.0
  seen = overbreak(measure(survey_with_pockets([pocket])))

  // The readings only place that edge to within half a degree. This one is 14.04 degrees around,
  // just past a reading, which is the worst case. With five readings a degree, it's within 1%.
  expect 0.94 < seen / (384.0 - hidden) <= 1.0
}

test "rings that are all on one side of the scanner make a cone with its tip there" {
  // The rings are on a floor or a roof 10 m away, and the widest has a radius of 10 m.
  scan = survey(each(degrees(135, 170), degrees(10, 45)), ray => 10.0 / ray.z.abs())
  expect (measure(scan).volume / (1000.0 * pi / 3.0) - 1.0).abs() < 0.0002
}

test "the box follows the scanner's position and tilt, and the volume doesn't" {
  upright = survey_stope(position: origin)
  position = Position { east: 500_000_000, north: 7_000_000_000, elevation: -800_000 }
  header = Header { ..upright.header, position, tilt: Tilt { ..level, roll: 90_000 } }
  void = measure(Scan { header, rings: upright.rings })

  expect (void.volume - measure(upright).volume).abs() < 0.001
  low = vec3(499_990.0, 6_999_995.0, -808.0)
  expect is_near(void.bounds, Bounds { low, high: low + vec3(30.0, 40.0, 20.0) }, 0.002)
}

test "a tilted scanner that can't look straight up doesn't raise the roof" {
  tilt = Tilt { ..level, pitch: 45_000 }
  Scan { header, rings } = survey(degrees(35, 180), ray => range_in_stope(tilted(ray, tilt)))
  scan = Scan { header: Header { ..header, tilt }, rings }
  void = measure(scan)
  expect is_near(void.bounds, stope, 0.002) and is_near(box_of_surface(scan), stope, 0.002)
  expect void.volume <= 24_000.0
}

test "a reading with no echo is filled in, and isn't in the box" {
  middle = each(ring_at(900, [0, 2000, 5000, 4001]), Ring {
    polar_angle: 900,
    start: 1,
    readings: [2000, 5000, 4001, 0],
  })

  void = measure(octahedron_with(middle))
  expect void.volume.to_fixed(3) == "48.008" and void.unseen_percent.to_fixed(1) == "13.4"
  expect void.bounds == Bounds { low: vec3(-5.0, -4.001, -3.0), high: vec3(0.0, 2.0, 3.0) }
}

test "if the last ring has no echo, the lid moves to the one before" {
  void = measure(octahedron_with(ring_at(1800, [0; 4])))
  expect void.volume == 18.0 and void.unseen_percent.to_fixed(1) == "36.6"
  expect void.bounds == Bounds { low: vec3(-3.0, -3.0, 0.0), high: vec3(3.0, 3.0, 3.0) }
}

test "the neighbors of a ring with no echo are joined" {
  void = measure(octahedron_with(ring_at(450, [0; 4])))

  // That ring also makes the closest two 45 degrees apart, so the band from 90 to 180 lacks one.
  expect void.volume == 36.0 and void.unseen_percent.to_fixed(1) == "100.0"
}

// Scans all of the stope, with no echo where `is_lost` says, given the polar angle and the step.
fn survey_with_losses(is_lost: fn(Int, Int) -> Bool) -> Scan {
  logger.with_ranges(survey_stope(position: origin), (polar_angle, step) => {
    if is_lost(polar_angle, step) { 0 } else { none }
  })
}

test "a stope keeps its volume when every tenth reading has no echo" {
  whole = measure(survey_with_losses((_, _) => false))
  wet = measure(survey_with_losses((_, step) => step % 10 == 0))
  expect whole.volume.to_fixed(3) == "23986.834" and wet.volume.to_fixed(2) == "23985.27"
  expect whole.unseen_percent.to_fixed(1) == "0.0" and wet.unseen_percent.to_fixed(1) == "9.8"
}

test "across a wide gap, a flat wall bulges into the rock, but the box doesn't" {
  scan = survey_with_losses((polar_angle, step) => polar_angle == 900 and 150 < step < 210)
  expect box_of_surface(scan).low.x.to_fixed(1) == "-11.5"
  expect is_near(measure(scan).bounds, stope, 0.002)
}

test "rings with no echo at the end of a scan are a blind spot like any other" {
  short = measure(survey_stope(degrees(0, 145), origin))
  expect short.volume.to_fixed(3) == "15852.881" and short.unseen_percent.to_fixed(1) == "20.7"
  expect measure(survey_with_losses((polar_angle, _) => polar_angle >= 1460)) == short
}

test "a volume is a number, and fits in the box of its filled-in readings" (sample: Sample) {
  scan = Sample { ..sample, position: origin }.to_scan()
  void = measure(scan)
  size = measure(repaired(scan)).bounds.size()
  rounding = 1e-12 * size.length().powi(3)
  expect 0.0 <= void.volume <= size.x * size.y * size.z + rounding

  moved = measure(sample.to_scan())
  expect moved.volume.is_finite() and moved.bounds.size().is_finite()
}

// Turns a point of a plane counterclockwise.
fn turned(first: F64, second: F64, millidegrees: i32) -> (F64, F64) {
  angle = F64(millidegrees) * pi / 180_000.0
  (first * angle.cos() - second * angle.sin(), first * angle.sin() + second * angle.cos())
}

fn tilted(point: Point, tilt: Tilt) -> Point {
  var x = point.x, y = point.y, z = point.z
  (y, z) = turned(y, z, tilt.roll)
  (z, x) = turned(z, x, tilt.pitch)
  (x, y) = turned(x, y, tilt.yaw)
  vec3(x, y, z)
}

// Where the readings hit the rock, before the tilt, with each ring starting at the x axis.
fn hits(scan: Scan) -> List<List<Point>> {
  count = Int(scan.header.readings_per_ring)
  scan.rings.map(ring => List.filled_by(count, step => {
    range = F64(ring.readings[(step + count - ring.start) % count]) / 1000.0
    (polar, azimuth) = (F64(ring.polar_angle) * pi / 1800.0, 2.0 * pi * F64(step) / F64(count))
    vec3(polar.sin() * azimuth.cos(), polar.sin() * azimuth.sin(), polar.cos()) * range
  }))
}

// The box of a scanner at the origin and its echoes. A reading of 0 adds nothing to the scanner.
fn box_of_echoes(scan: Scan) -> Bounds<F64> {
  var seen = Bounds.empty<F64>().expand_to_point(vec3(0.0, 0.0, 0.0))
  for row in hits(scan) {
    for hit in row { seen = seen.expand_to_point(tilted(hit, scan.header.tilt)) }
  }

  seen
}

// This holds however the surface is joined up and closed.
test "the box is just that of the scanner and the rock that it saw" (sample: Sample) {
  scan = Sample { ..sample, position: origin }.to_scan()
  seen = box_of_echoes(scan)
  expect is_near(measure(scan).bounds, seen, 1e-9 * (1.0 + seen.size().length()))
}

fn box_of_surface(scan: Scan) -> Bounds<F64> {
  var box = Bounds.empty<F64>()
  Surface.of(scan).each_triangle((a, b, c, _) => { box = box.union(Bounds.from_points([a, b, c])) })
  box
}

test "no lid reaches past the scanner and the readings, once they're filled in" (sample: Sample) {
  scan = Sample { ..sample, position: origin }.to_scan()
  walls = box_of_echoes(repaired(scan))
  expect is_near(box_of_surface(scan), walls, 1e-9 * (1.0 + walls.size().length()))
}

// Leaves out the rings with no echo, and fills in the others by a search from each reading.
fn repaired(scan: Scan) -> Scan {
  count = Int(scan.header.readings_per_ring)
  rings = scan.rings.filter(ring => ring.readings.any(reading => reading > 0)).map(ring => {
    readings = List.filled_by(count, i => {
      if ring.readings[i] > 0 { return ring.readings[i] }
      var back = 1, ahead = 1
      while ring.readings[(i - back).floor_mod(count)] == 0 { back += 1 }
      while ring.readings[(i + ahead) % count] == 0 { ahead += 1 }
      from = Int(ring.readings[(i - back).floor_mod(count)])
      to = Int(ring.readings[(i + ahead) % count])
      u32(from + ((to - from) * back).floor_div(back + ahead))
    })

    Ring { ..ring, readings }
  })

  Scan { header: scan.header, rings }
}

// The heights at which the lines across a ring meet the scanner's axis.
fn crossings(row: [Point]) -> List<F64> {
  count = row.size
  slant = if count % 2 == 0 { 1.0 } else { (pi / F64(count)).cos() }
  List.filled_by(count, i => {
    (near, left, right) =
      (row[i], row[(i + count / 2) % count], row[(i - count / 2).floor_mod(count)])

    // The line ends where it splits the angle between the two readings that are opposite.
    share = left.length() / (left.length() + right.length())
    far_height = left.z + (right.z - left.z) * share
    far_out = (left.length() + (right.length() - left.length()) * share) * slant
    near.z + (far_height - near.z) * near.length() / (near.length() + far_out)
  })
}

// Whether the band between two rings with an echo went unseen, given their polar angles.
fn is_guessed_band(scan: Scan, upper: Int, lower: Int) -> Bool {
  angles = scan.rings.map(ring => Int(ring.polar_angle))
  angles.any(angle => upper < angle < lower)
    or (lower - upper > 50
      and angles.any(
        one => angles.any(other => one < other and lower - upper >= 2 * (other - one))
      ))
}

// A plain model that follows README.md, for a scanner at the origin. It uses no code of the
// program's. Returns each triangle, with the share of it that wasn't measured.
fn modeled_triangles(scan: Scan) -> List<(Point, Point, Point, F64)> {
  count = Int(scan.header.readings_per_ring)
  var rows = hits(repaired(scan))
  kept = scan.rings.filter(ring => ring.readings.any(reading => reading > 0))
  echoes = hits(Scan { header: scan.header, rings: kept })

  // A lid's middle is a row whose points are all the same.
  heights = rows.map(row => {
    mean = row.sum(point => point.z) / F64(count)
    furthest = crossings(row).max_by(height => height.abs()) else panic("a ring has readings")
    if mean.abs() <= furthest.abs() { mean } else { furthest }
  })

  rows.insert(0, List.filled(count, vec3(0.0, 0.0, max(heights[0], 0.0))))
  rows.push(List.filled(count, vec3(0.0, 0.0, min(heights[heights.size - 1], 0.0))))

  var triangles = List<(Point, Point, Point, F64)>()
  for row in 1..rows.size {
    is_guess = row == 1
      or row == rows.size - 1
      or is_guessed_band(scan, kept[row - 2].polar_angle, kept[row - 1].polar_angle)

    for i in 0..count {
      next = (i + 1) % count
      for second in [((row, i), (row, next)), ((row, next), (row - 1, next))] {
        corners = [(row - 1, i), second.0, second.1]
        filled = corners.count(((r, step)) => is_guess or echoes[r - 1][step].length() == 0.0)
        points = corners.map(((r, step)) => rows[r][step])
        triangles.push((points[0], points[1], points[2], F64(filled) / 3.0))
      }
    }
  }

  triangles
}

// This adds up signed columns below the triangles, in place of tetrahedra.
fn modeled_volume(scan: Scan) -> F64 {
  modeled_triangles(scan)
    .sum(((a, b, c, _)) => { (b - a).cross(c - a).z / 2.0 * (a.z + b.z + c.z) / 3.0 })
}

fn modeled_unseen_percent(scan: Scan) -> F64 {
  var total = 0.0, unseen = 0.0
  for (a, b, c, share) in modeled_triangles(scan) {
    area = (c - b).cross(a - b).length() / 2.0
    total += area
    unseen += area * share
  }

  if total < 1.0 { 100.0 } else { 100.0 * unseen / total }
}

test "the line of any scan ends in the share of its surface that wasn't measured" (sample: Sample) {
  scan = Sample { ..sample, position: origin }.to_scan()
  cell = report.line_for("a", "", measure(scan)).text.split(',').get(9)
  percent = (cell else "").to_float() else panic("the tenth cell is a number")
  expect 0.0 <= percent <= 100.0 and (percent - modeled_unseen_percent(scan)).abs() < 0.0501
}

test "the bands around each limit agree with a plain model" {
  gaps: List<u16> = [1, 25, 26, 50, 51, 52, 101, 102]
  (first, second) = (each(gaps), each(gaps))
  rings: List<Ring> = [
    ring_at(600, List.filled(4, u32(each(0, 9000)))),
    ring_at(600 + first, [9000; 4]),
    ring_at(600 + first + second, [9000; 4]),
    ring_at(600 + first + second + 51, [9000; 4]),
  ]

  scan = Scan { header: octahedron(1).header, rings }
  expect (measure(scan).unseen_percent - modeled_unseen_percent(scan)).abs() < 1e-9
}

type FirstLost = Int where 2 <= it <= 180
type LostCount = Int where 5 <= it <= 180

test "losing five or more rings in a row is the same as their having no echo" (
  first: FirstLost,
  count: LostCount,
) {
  header = octahedron(1).header
  rings = degrees(0, 180).map(angle => ring_at(u16(10 * angle), [9000, 2000, 5000, 3000]))
  blank = rings[first..].first_items(count).map(ring => ring_at(ring.polar_angle, [0; 4]))
  (before, after) = (rings[..first], rings[first + blank.size..])
  expect measure(Scan { header, rings: before + after })
    == measure(Scan { header, rings: before + blank + after })
}

test "a void of any shape agrees with a plain model" (sample: Sample) {
  scan = Sample { ..sample, position: origin }.to_scan()
  (void, box) = (measure(scan), box_of_echoes(scan))
  reach = max(box.low.length(), box.high.length())
  expect (void.volume - modeled_volume(scan)).abs() <= 1e-12 * reach.powi(3)
  expect is_near(void.bounds, box, 1e-9 * (1.0 + reach))
}

test "the shortest and the longest readings" {
  expect (measure(octahedron(1)).volume / 1.3333333e-9 - 1.0).abs() < 1e-6
  expect (measure(octahedron(u32.max_value())).volume / 1.0563755e20 - 1.0).abs() < 1e-6
}

test "a surface of under a square meter is wholly unseen" {
  // Their areas are 0.995 and 1.0004 m2.
  expect measure(octahedron(379)).unseen_percent == 100.0
  expect measure(octahedron(380)).unseen_percent == 0.0

  // This one is a line, with no area at all.
  Scan { header, rings } = octahedron(3000)
  expect measure(Scan { header, rings: [rings[0], rings[2]] }).unseen_percent == 100.0
}

test "the furthest position and the largest angles" {
  angles = [i32.min_value(), 0, i32.max_value()]
  tilt = Tilt { yaw: each(angles), pitch: each(angles), roll: each(angles) }
  position = Position { east: 1_000_000_000_000, north: -1_000_000_000_000, elevation: 0 }
  Scan { header, rings } = octahedron(3000)
  void = measure(Scan { header: Header { ..header, position, tilt }, rings })
  expect (void.volume - 36.0).abs() < 0.0005
}

test "starting a ring at another angle changes nothing" (sample: Sample, which: u8, by: u8) {
  scan = sample.to_scan()
  var rings = copy scan.rings
  index = Int(which) % rings.size
  Ring { polar_angle, start, readings } = scan.rings[index]
  steps = Int(by) % readings.size
  rings[index] = Ring {
    polar_angle,
    start: u16((start + steps) % readings.size),
    readings: readings[steps..] + readings[..steps],
  }

  expect measure(Scan { header: scan.header, rings }) == measure(scan)
}
