// Turns a scan's rings into a closed surface of triangles, in mine coordinates.
import vectors { Vec2, Vec3, vec3 }
import extra/space { Bounds, Pose, Quat }
import ./ring { Ring, no_echo }
import ./scan { Header, Scan, Tilt }

part surface_box

// x is east, y is north and z is up, in meters.
pub type Point = Vec3<F64>

// Whether a point is made of numbers, none of them above the limit. NaN and infinity aren't.
pub spec fn is_within(point: Point, limit: F64) -> Bool {
  point.x.abs() <= limit and point.y.abs() <= limit and point.z.abs() <= limit
}

// The prover can't follow a sine or a cosine, so these are checked as they're made. That's a few
// times for each ring, and all that comes after is proved.
type Direction = Vec2<F64> where it.x.abs() <= 1.001 and it.y.abs() <= 1.001
type Rotation = Quat<F64> where it.parts.all(part => part.abs() <= 1.001)

// How much of a triangle wasn't measured.
pub type Thirds = Int where 0 <= it <= 3
const all_unseen = 3

// In tenths of a degree. Rings that are no further apart than this have none missing between them.
const max_fine_spacing = 50

// The triangles are made as they're visited, since they'd take many times the scan's memory. Every
// ring here starts at the scanner's x axis, so nothing that follows can depend on where it began.
pub type Surface { header: Header, rings: List<Ring> }
  claim every ring in @rings { ring.readings.size == @header.readings_per_ring }

pub fn Surface.of(scan: Scan) -> Surface {
  Surface { header: scan.header, rings: scan.rings.map(ring => ring.aligned()) }
}

pub fn Surface.scanner(self) -> Point {
  claim is_within(result, 2e9)

  position = @header.position
  vec3(meters(position.east), meters(position.north), meters(position.elevation))
}

// Returns the box of the scanner and its echoes. A reading that's filled in is only a guess.
pub fn Surface.bounds(self) -> Bounds<F64> {
  // It's the smallest box that holds them.
  claim holds_echoes(result, @rings, @azimuths(), @pose())
  claim is_within_any_box(result, @rings, @azimuths(), @pose())

  (pose, azimuths) = (@pose(), @azimuths())
  var bounds = Bounds.empty<F64>().expand_to_point(pose.at)
  for done, ring in @rings {
    polar = polar_direction(ring)
    for i, reading in ring.readings {
      invariant holds_echoes(bounds, @rings[..done], azimuths, pose)
      invariant every step in 0..i { holds_echo(bounds, ring, step, azimuths, pose) }
      invariant is_within_any_box(bounds, @rings, azimuths, pose)

      if reading == no_echo { continue }
      bounds = bounds.expand_to_point(wall_point(pose, polar, azimuths[i], reading))
    }
  }

  bounds
}

// Visits each triangle. Its corners go counterclockwise as seen from the rock. Every corner lies on
// a ray from the scanner, and the rays keep their order, so no triangle hides another from there.
// A ring with no echo is left out.
pub fn Surface.each_triangle(self, visit: fn(Point, Point, Point, Thirds)) {
  (pose, azimuths) = (@pose(), @azimuths())
  (count, closest) = (azimuths.size, @closest_spacing())
  first = @rings.find_where(ring => ring.has_echo()) else panic("a scan has echoes")
  last = @rings.find_last_where(ring => ring.has_echo()) else panic("a scan has echoes")

  // Each end is closed by a fan around a point on the scanner's axis. If the rings all lie to one
  // side of the scanner, the fan at the other end meets at the scanner itself.
  top = in_mine(pose, vec3(0.0, 0.0, max(lid_height(@rings[first].filled()), 0.0)))
  bottom = in_mine(pose, vec3(0.0, 0.0, min(lid_height(@rings[last].filled()), 0.0)))

  var upper = first, above = wall_points(@rings[first].filled(), azimuths, pose)
  for i in 0..count { visit(top, above[i], above[(i + 1) % count], all_unseen) }
  for lower in first + 1..@rings.size {
    invariant every point in above { is_within(point, 2e13) }

    if not @rings[lower].has_echo() { continue }
    below = wall_points(@rings[lower].filled(), azimuths, pose)
    (high, low) = (@rings[upper].readings[..], @rings[lower].readings[..])
    spans_gap = lower > upper + 1 or lacks_rings(spacing(@rings[upper], @rings[lower]), closest)
    for i in 0..count {
      next = (i + 1) % count
      visit(above[i], below[i], below[next], unseen(spans_gap, [high[i], low[i], low[next]]))
      visit(above[i], below[next], above[next], unseen(spans_gap, [high[i], low[next], high[next]]))
    }

    (upper, above) = (lower, below)
  }

  for i in 0..count { visit(bottom, above[(i + 1) % count], above[i], all_unseen) }
}

// In tenths of a degree.
fn spacing(upper: Ring, lower: Ring) -> Int { Int(lower.polar_angle) - Int(upper.polar_angle) }

// Rings with no echo count too.
fn Surface.closest_spacing(self) -> Int {
  var closest: Int = ring.straight_down
  for i in 1..@rings.size { closest = min(closest, spacing(@rings[i - 1], @rings[i])) }
  closest
}

// A file can't say which rings were meant, so a band is judged by the narrowest in its scan.
fn lacks_rings(width: Int, closest: Int) -> Bool {
  width > max_fine_spacing and width >= 2 * closest
}

// `spans_gap` is whether the triangle crosses a ring that was left out, or is missing.
fn unseen(spans_gap: Bool, corners: [u32; 3]) -> Thirds {
  if spans_gap { all_unseen } else { corners.count(reading => reading == no_echo) }
}

fn Surface.pose(self) -> Pose<F64> {
  claim is_bounded(result)

  Pose { turn: rotation(@header.tilt), at: @scanner() }
}

fn Surface.azimuths(self) -> List<Direction> {
  count = Int(@header.readings_per_ring)
  List.filled_by(count, i => direction(360.0 * F64(i) / F64(count)))
}

// Takes a point from the scanner's coordinates to the mine's.
fn in_mine(pose: Pose<F64>, point: Point) -> Point {
  proved require is_bounded(pose), is_within(point, 1e12)
  claim is_within(result, 2e13)

  pose.transform_point(point)
}

spec fn is_bounded(pose: Pose<F64>) -> Bool {
  pose.turn.parts.all(part => part.abs() <= 1.001) and is_within(pose.at, 2e9)
}

fn meters(millimeters: Int) -> F64 { F64(millimeters) / 1000.0 }

fn direction(degrees: F64) -> Direction { space.direction_from_degrees(degrees) }

fn rotation(tilt: Tilt) -> Rotation {
  Quat.from_euler(:zyx, radians(tilt.yaw), radians(tilt.pitch), radians(tilt.roll))
}

fn radians(millidegrees: i32) -> F64 { (F64(millidegrees) / 1000.0).to_radians() }

// Returns the cosine and the sine of a ring's polar angle.
fn polar_direction(ring: Ring) -> Direction { direction(F64(ring.polar_angle) / 10.0) }

// Returns how far above the scanner a ring's lid meets the scanner's axis. That's level with the
// ring on average, but no further out than a line across the ring. Where the ring meets a wall at a
// slant, the average alone would be in the rock.
fn lid_height(ring: Ring) -> F64 {
  proved require ring.readings.size <= u16.max_value(), not ring.readings.has(0)
  claim result.abs() <= 1e12

  var furthest = 0.0
  for i in 0..ring.readings.size {
    invariant furthest >= 0.0

    crossing = crossing_range(ring.readings, i)
    if crossing > furthest { furthest = crossing }
  }

  total = ring.readings.sum(reading => Int(reading))
  mean = meters(total) / F64(ring.readings.size)
  min(mean, furthest) * polar_direction(ring).x
}

// Takes the line from reading i to the opposite side of the ring, and returns the range, in meters,
// of a reading that's level with where it crosses the axis. If the count is odd, the line ends
// between two readings.
fn crossing_range(readings: [u32], i: Size) -> F64 {
  count = readings.size
  near = F64(readings[i])
  left = F64(readings[(i + count / 2) % count])
  right = F64(readings[(i + (count + 1) / 2) % count])

  // This is their harmonic mean, with the weights at which their directions balance on the axis.
  weight = if count % 2 == 0 { 2.0 } else { 2.0 * direction(180.0 / F64(count)).x }
  (weight + 2.0) * near * left * right / (weight * left * right + near * (left + right)) / 1000.0
}

fn wall_points(ring: Ring, azimuths: [Direction], pose: Pose<F64>) -> List<Point> {
  proved require is_bounded(pose), not ring.readings.has(0)
  claim every point in result { is_within(point, 2e13) }

  polar = polar_direction(ring)
  List.filled_by(azimuths.size, i => wall_point(pose, polar, azimuths[i], ring.readings[i]))
}

fn wall_point(pose: Pose<F64>, polar: Direction, azimuth: Direction, range: u32) -> Point {
  // A reading of 0 has no echo, and would put the rock at the scanner.
  proved require range != 0
  proved require is_bounded(pose)
  claim is_within(result, 2e13)

  Vec2 { x: up, y: outward } = polar
  in_mine(pose, Vec3.of(azimuth * outward, up) * meters(range))
}
