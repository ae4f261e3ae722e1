// Scans made-up stopes, for the other tests.
import vectors { vec3 }
import extra/space { Bounds }
import ./logger { level, origin }
import ./ring { Ring }
import ./scan { Header, Position, Scan }
import ./surface { Point }

// Scans a void with a reading at each degree. `range` gives the meters to the wall in a direction.
pub fn survey(polar_degrees: [Int], range: fn(Point) -> F64) -> Scan {
  rings = polar_degrees.map(degrees => {
    polar = F64(degrees).to_radians()
    readings = List.filled_by(360, step => {
      azimuth = F64(step).to_radians()
      ray = vec3(polar.sin() * azimuth.cos(), polar.sin() * azimuth.sin(), polar.cos())
      u32((range(ray) * 1000.0).round().to_int() else panic("the wall is near"))
    })

    Ring { polar_angle: u16(degrees * 10), start: 0, readings }
  })

  Scan { header: Header { readings_per_ring: 360, position: origin, tilt: level }, rings }
}

pub fn degrees(first: Int, last: Int) -> List<Int> {
  List.filled_by(last - first + 1, i => first + i)
}

// A stope of 30 by 20 by 40 m, with the scanner off center and near the roof.
pub const stope = Bounds { low: vec3(-10.0, -8.0, -35.0), high: vec3(20.0, 12.0, 5.0) }

// Where the scanner stands in a mine's coordinates. `designer.stope_plan` is drawn around it.
const in_mine = Position { east: 512_000_000, north: 7_250_000_000, elevation: -800_000 }

pub const all_rings = degrees(0, 180)

pub fn survey_stope(polar_degrees: [Int] = all_rings, position: Position = in_mine) -> Scan {
  Scan { header, rings } = survey(polar_degrees, range_in_stope)
  Scan { header: Header { ..header, position }, rings }
}

pub fn range_in_stope(ray: Point) -> F64 { range_to_far_side(stope, ray) }

pub fn range_to_far_side(room: Bounds<F64>, ray: Point) -> F64 {
  exits = room.low.over(ray).max(room.high.over(ray))
  min(exits.x, min(exits.y, exits.z))
}
