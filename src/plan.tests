import ./designer {
  Face, Notched, block, cube, file_of, inside_out, p_obj, shared_by_blocks, turn_of, wedge_obj,
}

fn with_last_face(face: Str) -> Text { p_obj.replace("f 4 1 5 8", face) }

test "a block is the same plan however it's written" {
  faces = block(vec3(-2.0, -2.0, -2.0), vec3(2.0, 2.0, 3.0))
  spellings: List<Text> = [
    p_obj,
    p_obj.trim(),
    p_obj.replace("\n", "\r\n"),
    p_obj.replace(" ", " \t").replace("\n", " \n "),
    p_obj.replace("# 4 by 4 by 5 m\n", "\u{feff}"),
    p_obj.replace("v 2 2 3", "v +2.0 0.2e1 3. 1 0.5 1e99"),
    with_last_face("vn 0 0 1\nvt nan\no stope\n\nl 1 9\nfoo\nf 4/1/1 1/2/1 5//1 8"),
    file_of(faces),
    file_of(inside_out(faces)),
  ]

  plan = decode(each(spellings))
  expect plan.volume == 80.0 and solid.volume_of(plan.triangles) == 80.0
  expect plan.bounds == Bounds { low: vec3(-2.0, -2.0, -2.0), high: vec3(2.0, 2.0, 3.0) }
}

expect decode(concat(["# S", [0xfc], "d\n", p_obj])).volume == 80.0
expect decode(file_of(cube(0.0, 2.0)).replace("v 0 0 0\nf", "v -0 0 -0.0\nf")).volume == 8.0

test "a face needn't be convex, wherever its fan starts" {
  var outline: List<(F64, F64)> = [(-3, -3), (3, -3), (3, 1), (1, 1), (1, 3), (-3, 3)]
  outline.rotate_left(each(0..6))
  expect decode(file_of(designer.prism(outline, -3.0, 3.0))).volume == 192.0
}

test "a corner needs three numbers within a billion of zero" {
  corner = each("v nan 2 3", "v 2 inf 3", "v 2 2", "v", "v 2,0 2 3", "v 2 2 -1000000000.001")
  expect decode(p_obj.replace("v -2 2 3", corner)) fails :bad_corner(9)
  expect decode("{p_obj}v 1e9 -1e9 0").volume == 80.0
}

test "a face needs three or more earlier corners" {
  face = each("f 4 1 5 9", "f 4 1 5 0", "f 4 1 5 -1", "f 4 1", "f", "f 4 1 5 /8", "f 4 1 5 8.0")
  expect decode(with_last_face(face)) fails :bad_face(15)
  expect decode(with_last_face("f 4 1 5 9\nv -2 2 3")) fails :bad_face(15)
  expect decode(with_last_face("f 4 1 5 -9223372036854775808")) fails :bad_face(15)
}

test "each edge is used once in each direction" {
  expect decode(with_last_face("")) fails :open_edge(1, 4)
  expect decode(with_last_face("f 8 5 1 4")) fails :repeated_edge(8, 5)
  expect decode(file_of(cube(0.0, 2.0) + cube(0.0, 2.0))) fails :repeated_edge(_, _)

  // These meet along an edge, which is then used twice each way.
  beside = block(vec3(2.0, 2.0, 0.0), vec3(4.0, 4.0, 2.0))
  expect decode(file_of(cube(0.0, 2.0) + beside)) fails :repeated_edge(_, _)
}

test "a triangle with two corners at the same place is left out" {
  wedge = decode(wedge_obj)
  expect wedge.volume == 40.0 and wedge.triangles.size == 8

  // Corner 9 is at corner 1's place, and corner 10 is far outside the block.
  face = each("f 1 1 2", "f 2 1 1", "f 1 2 1", "f 1 9 2", "f 1 1 1", "f 1 10 10", "f 1 2 9 3")
  expect decode("{p_obj}v -2.0 -2 -2\nv 50 50 50\n{face}") == decode(p_obj)
}

test "a plan has to be closed without its collapsed triangles" {
  expect decode(wedge_obj.replace("f 4 1 5 8", "")) fails :open_edge(1, 4)
  expect decode("v 0 0 0\nv 5 5 5\nf 1 2 2") fails :too_small

  // These corners are in a line, but at three places.
  expect decode("{p_obj}v 0 -2 -2\nf 1 2 9") fails :repeated_edge(1, 2)
}

fn in_either_direction(faces: [Face]) -> Text { file_of(each(copy faces, inside_out(faces))) }

test "a plan may be in pieces, and have a hollow" {
  large = cube(0.0, 6.0)
  in_notch = designer.prism([(0, 0), (6, 0), (6, 2), (2, 2), (2, 6), (0, 6)], 0.0, 6.0)
  cases: List<(List<Face>, F64)> = [
    (large + cube(7.0, 9.0), 224.0),
    (large + cube(6.0, 8.0), 224.0),
    (large + block(vec3(6.0, 1.0, 1.0), vec3(8.0, 3.0, 3.0)), 224.0),
    (in_notch + cube(3.0, 5.0), 128.0),
    (large + inside_out(cube(1.0, 5.0)), 152.0),
    (large + inside_out(cube(1.0, 5.0)) + cube(2.0, 4.0), 160.0),
  ]

  (faces, volume) = each(cases)
  expect decode(in_either_direction(faces)).volume == volume
}

test "a piece can't point the other way, or be counted twice" {
  large = cube(0.0, 6.0)
  other = each(cube(7.0, 9.0), cube(6.0, 8.0), cube(7.0, 13.0))
  expect decode(in_either_direction(large + inside_out(other))) fails :mixed_directions
  expect decode(in_either_direction(large + cube(1.0, 5.0))) fails :nested_pieces
}

fn is_used(faces: [Face]) -> Bool {
  (decode(in_either_direction(faces)).volume > 0.0) catch _ { false }
}

fn at_level(level: Int, faces: [Face]) -> List<Face> {
  if level % 2 == 0 { faces } else { inside_out(faces) }
}

// Each of these cubes is inside the one before, and every other one is a hollow.
fn nest(depth: Int) -> List<Face> {
  var faces = List<Face>()
  for level in 0..depth {
    faces += at_level(level, cube(2.0 * F64(level), 70.0 - 2.0 * F64(level)))
  }

  faces
}

test "at any depth, a piece may reach out of the one around it by 1 m3 and no more" {
  depth = each(2..=5)
  expect is_used(nest(depth + 1))

  // A side of 2,500 m2 reaches past the innermost cube's wall.
  (wall, (meters, is_allowed)) =
    (2.0 * F64(depth - 1), each((0.0, true), (0.0003, true), (0.0005, false)))
  inner = block(vec3(wall - meters, 10.0, 10.0), vec3(60.0, 60.0, 60.0))
  expect is_used(nest(depth) + at_level(depth, inner)) == is_allowed
}

test "hollows that overlap a little don't hide what two solid pieces share" {
  first = block(vec3(6.5, 5.5, 6.0), vec3(9.0, 7.5, 11.0))
    + inside_out(block(vec3(7.0, 6.0, 6.0), vec3(9.0, 6.5, 11.0)))
    + inside_out(block(vec3(8.0, 6.0, 7.0), vec3(8.5, 6.5, 10.0)))

  second = block(vec3(8.0, 2.5, 6.5), vec3(16.0, 6.5, 13.5))
    + inside_out(block(vec3(8.5, 3.5, 7.5), vec3(15.5, 6.0, 13.0)))

  // The first one's hollows share 0.75 m3, and the two solids 1.375.
  expect not is_used(each(first + second, second + first))
}

test "nor does a hollow that sticks out a little" {
  // 2 m3 of the hollow is past the west wall, in the second piece, which shares 1.28 m3 lower down.
  first = cube(0.0, 70.0) + inside_out(block(vec3(-0.0008, 10.0, 10.0), vec3(60.0, 60.0, 60.0)))
  outline: List<(F64, F64)> = [(-5, 1), (0.008, 1), (0.008, 3.5), (0, 3.5), (0, 65), (-5, 65)]
  expect is_used(first) and not is_used(first + designer.prism(outline, 1.0, 65.0))
}

test "small overlaps in different places don't add up" {
  hollows = [1.0, 4.95, 8.9].flat_map(
    west => inside_out(block(vec3(west, 1.0, 1.0), vec3(west + 4.0, 5.0, 5.0)))
  )
  pillar = block(vec3(6.0, 2.0, 2.0), vec3(8.0, 4.0, 4.0))
  drift = block(vec3(-5.0, 10.0, 10.0), vec3(0.05, 14.0, 14.0))
  expect is_used(cube(0.0, 20.0) + hollows + pillar + drift)
}

// Generated values for a solid piece, which may have a hollow just under its skin.
data Drawn { notched: Notched, has_hollow: Bool }

fn Drawn.hollows(self) -> List<(Point, Point)> {
  (low, high) = @notched.blocks()[0]
  skin = vec3(0.125, 0.125, 0.125)
  if @has_hollow { [(low + skin, high - skin)] } else { [] }
}

fn Drawn.faces(self) -> List<Face> {
  @notched.faces() + @hollows().flat_map(((low, high)) => inside_out(block(low, high)))
}

fn Drawn.solid_shared_with(self, other: Drawn) -> F64 {
  (outside, other_outside) = (@notched.blocks(), other.notched.blocks())
  shared_by_blocks(outside, other_outside)
    - shared_by_blocks(outside, other.hollows())
    - shared_by_blocks(@hollows(), other_outside)
    + shared_by_blocks(@hollows(), other.hollows())
}

fn Drawn.lies_in(self, shape: [(Point, Point)]) -> Bool {
  shared_by_blocks(@notched.blocks(), shape)
    == shared_by_blocks(@notched.blocks(), @notched.blocks())
}

fn Drawn.clashes_with(self, other: Drawn) -> Bool {
  if @lies_in(other.hollows()) or other.lies_in(@hollows()) { return false }
  @lies_in(other.notched.blocks())
    or other.lies_in(@notched.blocks())
    or @solid_shared_with(other) > 1.0
    or shared_by_blocks(@hollows(), other.hollows()) > 1.0
}

test "a plan is used just if no two pieces clash, however it's turned and wherever it is" (
  drawn: [Drawn; 3],
  degrees: [u8; 3],
) {
  pieces = drawn[..each(2, 3)]
  (turn, place) = (turn_of(each([0; 3], degrees)), vec3(512_000.1, 7_250_000.2, -800.3))
  faces = pieces.flat_map(Drawn.faces).map(face => face.map(corner => turn.rotate(corner) + place))
  has_plan = (decode(in_either_direction(faces)).volume > 0.0) catch defect {
    if defect is :repeated_edge(_, _) { return }  // Two pieces have an edge in common.
    false
  }

  var has_clash = false
  for i, piece in pieces {
    has_clash = has_clash or pieces[..i].any(other => piece.clashes_with(other))
  }

  expect has_plan == not has_clash
}

test "a plan may be just 1 m3 anywhere in the mine, but no smaller" {
  (low, side) = (each(0.0, 0.15, 524_287.7, 8_388_607.3, 536_870_911.3), vec3(1.0, 1.0, 0.9999))
  expect decode(file_of(cube(low, low + 1.0))).volume.to_fixed(3) == "1.000"
  expect decode(file_of(block(vec3(low, low, low), vec3(low, low, low) + side))) fails :too_small
}

expect decode("") fails :too_small
expect (decode(file_of(cube(-1e9, 1e9))).volume / 8e27 - 1.0).abs() < 1e-15

test "a damaged plan is refused or still has a volume" (at: u8, removed: u8, added: List<u8>) {
  start = Int(at) % p_obj.size
  rest = p_obj.bytes[min(start + Int(removed) % 12, p_obj.size)..]
  plan = decode(concat([p_obj.bytes[..start], added, rest])) catch _ { return }
  expect 0.999 < plan.volume <= 8e27
}
