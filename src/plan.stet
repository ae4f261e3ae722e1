// Decodes a planned stope from an OBJ file. README.md gives the rules.
import graph { UnionFind }
import vectors { vec3 }
import extra/space { Bounds }
import extra/space/bvh
import ./overlap { Index, Overlap }
import ./solid { Frame, Triangle }
import ./surface { Point }
import ./void

part plan_bodies, plan_pieces

pub const max_file_size = 20_000_000
const max_coordinate = 1e9
const min_volume = 1.0

// In cubic meters. A volume that's this close to a limit counts as on it, since it was rounded.
pub const rounding = 1e-6

// No plan that's used is smaller, even with rounding. So a percentage of one is always a number.
pub const least_volume = 0.999

// The prover can't follow the sum, so this is checked as a plan is made. No file comes near the
// top.
type PlannedVolume = F64 where least_volume <= it <= void.max_total

// The triangles point out, whichever way they did in the file.
pub type Plan {
  pub readonly triangles: List<Triangle>,
  pub readonly volume: PlannedVolume,
  pub readonly bounds: Bounds<F64>,
}

// Why a file isn't a plan. Lines and corners are numbered from 1.
pub type Defect =
  | bad_corner(line: Size)
  | bad_face(line: Size)
  | open_edge(from: Size, to: Size)
  | repeated_edge(from: Size, to: Size)
  | mixed_directions
  | nested_pieces
  | overlapping_solids
  | overlapping_hollows
  | too_small
  | too_large
  | not_a_file

pub Defect is Shown {
  fn text(self) -> LogLine {
    match self {
      :bad_corner(line) => "the corner on line {line} needs three numbers within a billion of zero"
      :bad_face(line) => "the face on line {line} needs three or more numbers of earlier corners"
      :open_edge(from, to) => "it isn't closed, as no face goes back from corner {to} to {from}"
      :repeated_edge(from, to) => "it isn't closed, as two faces go from corner {from} to {to}"
      :mixed_directions => "some of its pieces point in, and others out"
      :nested_pieces => "one of its pieces is inside another, and isn't a hollow"
      :overlapping_solids => "two of its solid pieces share more than 1 m3"
      :overlapping_hollows => "two of its hollows share more than 1 m3"
      :too_small => "it's under 1 m3"
      :too_large => "it's over 20 MB"
      :not_a_file => "it isn't a regular file"
    }
  }
}

// Each face is a triangle of indexes into `corners`. Of corners at one place, it has the first.
data Mesh { corners: List<Point>, faces: List<[Size; 3]> }

pub fn decode(bytes: [u8]) -> Plan fails Defect {
  Mesh { corners, faces } = parse(bytes)
  piece_of = pieces_if_closed(faces)

  var triangles = faces.map(([a, b, c]) => Triangle { a: corners[a], b: corners[b], c: corners[c] })
  volume = solid.volume_of(triangles)
  if volume < 0.0 { triangles = triangles.map(Triangle.reversed) }

  check_pieces(triangles, piece_of)
  if volume.abs() < min_volume - rounding { fail :too_small }
  bounds = solid.bounds_of(triangles)
  Plan { triangles, volume: volume.abs(), bounds }
}

fn parse(bytes: [u8]) -> Mesh fails Defect {
  var corners = List<Point>(), faces = List<[Size; 3]>()
  var first_at = Map<(u64, u64, u64), Size>(), firsts = List<Size>()

  // A byte-order mark would hide a corner on the first line, and so renumber the others.
  for index, line in (bytes.strip_prefix("\u{feff}") else bytes).lines() {
    words = line.words().list()
    keyword = words.first() else continue
    if keyword == "v".bytes {
      corner = parse_corner(words[1..]) else fail :bad_corner(index + 1)
      firsts.push(first_at.get_or_insert(place(corner), corners.size))
      corners.push(corner)
    } else if keyword == "f".bytes {
      fan = parse_face(words[1..], firsts) else fail :bad_face(index + 1)
      for i in 2..fan.size {
        face = [fan[0], fan[i - 1], fan[i]]
        if not is_collapsed(face) { faces.push(face) }
      }
    }
  }

  Mesh { corners, faces }
}

// Exports have these where a face narrows to a point. One bounds nothing, but uses its edge twice.
fn is_collapsed(face: [Size; 3]) -> Bool {
  [a, b, c] = face
  a == b or b == c or c == a
}

fn parse_corner(words: [[u8]]) -> Point? {
  [east, north, elevation, ..] = words else return none
  corner = vec3(try east.to_float(), try north.to_float(), try elevation.to_float())
  if corner.max_abs_component() <= max_coordinate { corner } else { none }
}

// Adding zero makes -0 the same as 0.
fn place(corner: Point) -> (u64, u64, u64) {
  ((corner.x + 0.0).bits(), (corner.y + 0.0).bits(), (corner.z + 0.0).bits())
}

// `firsts` has an item for each corner so far, which is the first corner at its place.
fn parse_face(words: [[u8]], firsts: [Size]) -> List<Size>? {
  if words.size < 3 { return none }
  var fan = List<Size>()
  for word in words {
    number = try word.cut('/').0.to_int()
    if not (1 <= number <= firsts.size) { return none }
    fan.push(firsts[number - 1])
  }

  fan
}

// Returns a number for each face, which is the same for those that are joined by their edges.
fn pieces_if_closed(faces: [[Size; 3]]) -> List<Size> fails Defect {
  var face_with = Map<(Size, Size), Size>()
  for face, [a, b, c] in faces {
    for (from, to) in [(a, b), (b, c), (c, a)] {
      if face_with.has((from, to)) { fail :repeated_edge(from + 1, to + 1) }
      face_with[(from, to)] = face
    }
  }

  var pieces = UnionFind.new()
  for (from, to), face in face_with {
    neighbor = face_with.get((to, from)) else fail :open_edge(from + 1, to + 1)
    _ = pieces.union(face, neighbor)
  }

  pieces.labels(faces.size)
}
