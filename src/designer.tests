// Plays the design software, for the other tests.
import vectors { vec3 }
import ./surface { Point }

// The ticket's p.obj.
pub const p_obj = """
  # 4 by 4 by 5 m
  v -2 -2 -2
  v 2 -2 -2
  v 2 2 -2
  v -2 2 -2
  v -2 -2 3
  v 2 -2 3
  v 2 2 3
  v -2 2 3
  f 1 4 3 2
  f 5 6 7 8
  f 1 2 6 5
  f 2 3 7 6
  f 3 4 8 7
  f 4 1 5 8

  """

// A face's corners, counterclockwise from outside.
pub type Face = List<Point>

// Gives each face corners of its own.
pub fn file_of(faces: [Face]) -> Text {
  var text = "", count = 0
  for face in faces {
    for corner in face { text.add("v {corner.x} {corner.y} {corner.z}\n") }
    text.add("f {List.filled_by(face.size, i => "{count + i + 1}").join(" ")}\n")
    count += face.size
  }

  text
}

pub fn inside_out(faces: [Face]) -> List<Face> { faces.map(face => face.reversed()) }

// Upright walls around an outline of east and north, which goes counterclockwise.
pub fn prism(outline: [(F64, F64)], floor: F64, roof: F64) -> List<Face> {
  low = outline.map(((east, north)) => vec3(east, north, floor))
  high = outline.map(((east, north)) => vec3(east, north, roof))
  var faces: List<Face> = [low.reversed(), high]
  for i in 0..outline.size {
    next = (i + 1) % outline.size
    faces.push([low[i], low[next], high[next], high[i]])
  }

  faces
}

pub fn block(low: Point, high: Point) -> List<Face> {
  prism([(low.x, low.y), (high.x, low.y), (high.x, high.y), (low.x, high.y)], low.z, high.z)
}

pub fn cube(low: F64, high: F64) -> List<Face> {
  block(vec3(low, low, low), vec3(high, high, high))
}
