// Plays the design software, for the other tests.
import vectors { vec3 }
import extra/space { Quat }
import ./plan { Plan }
import ./surface { Point }

// A block of 80 m3 around the origin. The octahedron of 3 m pokes out of all its sides but the top.
pub const p_obj = """
  # 4 by 4 by 5 m
  v -2 -2 -2
  v 2 -2 -2
  v 2 2 -2
  v -2 2 -2
  v -2 -2 3
  v 2 -2 3
  v 2 2 3
  v -2 2 3
  f 1 4 3 2
  f 5 6 7 8
  f 1 2 6 5
  f 2 3 7 6
  f 3 4 8 7
  f 4 1 5 8

  """

// A block whose roof has narrowed to a ridge, so four of its triangles have collapsed.
pub const wedge_obj = """
  v -2 -2 -2
  v 2 -2 -2
  v 2 2 -2
  v -2 2 -2
  v -2 0 3
  v 2 0 3
  v 2 0 3
  v -2 0 3
  f 1 4 3 2
  f 5 6 7 8
  f 1 2 6 5
  f 2 3 7 6
  f 3 4 8 7
  f 4 1 5 8

  """

// A face's corners, counterclockwise from outside.
pub type Face = List<Point>

// Gives each face corners of its own.
pub fn file_of(faces: [Face]) -> Text {
  var text = "", count = 0
  for face in faces {
    for corner in face { text.add("v {corner.x} {corner.y} {corner.z}\n") }
    text.add("f {List.filled_by(face.size, i => "{count + i + 1}").join(" ")}\n")
    count += face.size
  }

  text
}

pub fn inside_out(faces: [Face]) -> List<Face> { faces.map(face => face.reversed()) }

pub fn moved(faces: [Face], east: F64, north: F64, up: F64) -> List<Face> {
  faces.map(face => face.map(corner => corner + vec3(east, north, up)))
}

// Upright walls around an outline of east and north, which goes counterclockwise.
pub fn prism(outline: [(F64, F64)], floor: F64, roof: F64) -> List<Face> {
  low = outline.map(((east, north)) => vec3(east, north, floor))
  high = outline.map(((east, north)) => vec3(east, north, roof))
  var faces: List<Face> = [low.reversed(), high]
  for i in 0..outline.size {
    next = (i + 1) % outline.size
    faces.push([low[i], low[next], high[next], high[i]])
  }

  faces
}

pub fn block(low: Point, high: Point) -> List<Face> {
  prism([(low.x, low.y), (high.x, low.y), (high.x, high.y), (low.x, high.y)], low.z, high.z)
}

// Cuts each four-sided face into `cells` by `cells`. Their sides have to come out exact.
pub fn cut(faces: [Face], cells: Int) -> List<Face> {
  faces.flat_map(face => List.filled_by(cells * cells, cell => {
    (along, across) = ((face[1] - face[0]) / F64(cells), (face[3] - face[0]) / F64(cells))
    corner = face[0] + along * F64(cell / cells) + across * F64(cell % cells)
    square: Face = [corner, corner + along, corner + along + across, corner + across]
    square
  }))
}

pub fn cube(low: F64, high: F64) -> List<Face> {
  block(vec3(low, low, low), vec3(high, high, high))
}

// The plan of the surveyor's stope, drawn this many meters east of where it broke.
pub fn stope_plan(east: F64) -> List<Face> {
  block(vec3(511_990.0 + east, 7_249_992.0, -835.0), vec3(512_020.0 + east, 7_250_012.0, -795.0))
}

pub fn turn_of(degrees: [u8; 3]) -> Quat<F64> {
  radians = degrees.map(angle => F64(angle).to_radians())
  Quat.from_euler(:zyx, radians[0], radians[1], radians[2])
}

pub fn plan_of(faces: [Face]) -> Plan { plan.decode(file_of(faces)) }

// A plain model of the volume that two shapes share. Each is blocks that don't overlap, given by
// their low and high corners.
pub fn shared_by_blocks(first: [(Point, Point)], second: [(Point, Point)]) -> F64 {
  first.sum(((low, high)) => second.sum(((other_low, other_high)) => {
    size = (high.min(other_high) - low.max(other_low)).max(vec3(0.0, 0.0, 0.0))
    size.x * size.y * size.z
  }))
}

type Step = Int where -3 <= it <= 3
type Length = Int where 1 <= it <= 4

// Generated values for a block with a notch in one corner. It's on a small grid, so that its faces
// often coincide with another's, or lie in a plane with the origin.
pub data Notched { low: [Step; 3], size: [Length; 3], notch: [Length; 2], fan_start: u8 }

// Returns two blocks, as their low and high corners, that make it up.
pub fn Notched.blocks(self) -> [(Point, Point); 2] {
  low = vec3(F64(@low[0]), F64(@low[1]), F64(@low[2]))
  inner = low + vec3(F64(@size[0]), F64(@size[1]), F64(@size[2]))
  [
    (low, inner + vec3(F64(@notch[0]), 0.0, 0.0)),
    (vec3(low.x, inner.y, low.z), inner + vec3(0.0, F64(@notch[1]), 0.0)),
  ]
}

pub fn Notched.faces(self) -> List<Face> {
  [(low, east), (_, north)] = @blocks()
  var outline: List<(F64, F64)> = [
    (low.x, low.y),
    (east.x, low.y),
    (east.x, east.y),
    (north.x, east.y),
    (north.x, north.y),
    (low.x, north.y),
  ]

  outline.rotate_left(Int(@fan_start) % 6)
  prism(outline, low.z, east.z)
}
