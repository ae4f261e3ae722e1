import ./designer { Face, block, cube, file_of, inside_out, p_obj, wedge_obj }

fn with_last_face(face: Str) -> Text { p_obj.replace("f 4 1 5 8", face) }

test "a block is the same plan however it's written" {
  faces = block(vec3(-2.0, -2.0, -2.0), vec3(2.0, 2.0, 3.0))
  spellings: List<Text> = [
    p_obj,
    p_obj.trim(),
    p_obj.replace("\n", "\r\n"),
    p_obj.replace(" ", " \t").replace("\n", " \n "),
    p_obj.replace("# 4 by 4 by 5 m\n", "\u{feff}"),
    p_obj.replace("v 2 2 3", "v +2.0 0.2e1 3. 1 0.5 1e99"),
    with_last_face("vn 0 0 1\nvt nan\no stope\n\nl 1 9\nfoo\nf 4/1/1 1/2/1 5//1 8"),
    file_of(faces),
    file_of(inside_out(faces)),
  ]

  plan = decode(each(spellings))
  expect plan.volume == 80.0 and solid.volume_of(plan.triangles) == 80.0
  expect plan.bounds == Bounds { low: vec3(-2.0, -2.0, -2.0), high: vec3(2.0, 2.0, 3.0) }
}

expect decode(concat(["# S", [0xfc], "d\n", p_obj])).volume == 80.0
expect decode(file_of(cube(0.0, 2.0)).replace("v 0 0 0\nf", "v -0 0 -0.0\nf")).volume == 8.0

test "a face needn't be convex, wherever its fan starts" {
  var outline: List<(F64, F64)> = [(-3, -3), (3, -3), (3, 1), (1, 1), (1, 3), (-3, 3)]
  outline.rotate_left(each(0..6))
  expect decode(file_of(designer.prism(outline, -3.0, 3.0))).volume == 192.0
}

test "a corner needs three numbers within a billion of zero" {
  corner = each("v nan 2 3", "v 2 inf 3", "v 2 2", "v", "v 2,0 2 3", "v 2 2 -1000000000.001")
  expect decode(p_obj.replace("v -2 2 3", corner)) fails :bad_corner(9)
  expect decode("{p_obj}v 1e9 -1e9 0").volume == 80.0
}

test "a face needs three or more earlier corners" {
  face = each("f 4 1 5 9", "f 4 1 5 0", "f 4 1 5 -1", "f 4 1", "f", "f 4 1 5 /8", "f 4 1 5 8.0")
  expect decode(with_last_face(face)) fails :bad_face(15)
  expect decode(with_last_face("f 4 1 5 9\nv -2 2 3")) fails :bad_face(15)
  expect decode(with_last_face("f 4 1 5 -9223372036854775808")) fails :bad_face(15)
}

test "each edge is used once in each direction" {
  expect decode(with_last_face("")) fails :open_edge(1, 4)
  expect decode(with_last_face("f 8 5 1 4")) fails :repeated_edge(8, 5)
  expect decode(file_of(cube(0.0, 2.0) + cube(0.0, 2.0))) fails :repeated_edge(_, _)

  // These meet along an edge, which is then used twice each way.
  beside = block(vec3(2.0, 2.0, 0.0), vec3(4.0, 4.0, 2.0))
  expect decode(file_of(cube(0.0, 2.0) + beside)) fails :repeated_edge(_, _)
}

test "a triangle with two corners at the same place is left out" {
  wedge = decode(wedge_obj)
  expect wedge.volume == 40.0 and wedge.triangles.size == 8

  // Corner 9 is at corner 1's place, and corner 10 is far outside the block.
  face = each("f 1 1 2", "f 2 1 1", "f 1 2 1", "f 1 9 2", "f 1 1 1", "f 1 10 10", "f 1 2 9 3")
  expect decode("{p_obj}v -2.0 -2 -2\nv 50 50 50\n{face}") == decode(p_obj)
}

test "a plan has to be closed without its collapsed triangles" {
  expect decode(wedge_obj.replace("f 4 1 5 8", "")) fails :open_edge(1, 4)
  expect decode("v 0 0 0\nv 5 5 5\nf 1 2 2") fails :too_small

  // These corners are in a line, but at three places.
  expect decode("{p_obj}v 0 -2 -2\nf 1 2 9") fails :repeated_edge(1, 2)
}

fn in_either_direction(faces: [Face]) -> Text { file_of(each(copy faces, inside_out(faces))) }

test "a plan may be in pieces, and have a hollow" {
  large = cube(0.0, 6.0)
  in_notch = designer.prism([(0, 0), (6, 0), (6, 2), (2, 2), (2, 6), (0, 6)], 0.0, 6.0)
  cases: List<(List<Face>, F64)> = [
    (large + cube(7.0, 9.0), 224.0),
    (large + cube(6.0, 8.0), 224.0),
    (large + block(vec3(6.0, 1.0, 1.0), vec3(8.0, 3.0, 3.0)), 224.0),
    (in_notch + cube(3.0, 5.0), 128.0),
    (large + inside_out(cube(1.0, 5.0)), 152.0),
    (large + inside_out(cube(1.0, 5.0)) + cube(2.0, 4.0), 160.0),
  ]

  (faces, volume) = each(cases)
  expect decode(in_either_direction(faces)).volume == volume
}

test "a piece can't point the other way, or be counted twice" {
  large = cube(0.0, 6.0)
  other = each(cube(7.0, 9.0), cube(6.0, 8.0), cube(7.0, 13.0))
  expect decode(in_either_direction(large + inside_out(other))) fails :mixed_directions
  expect decode(in_either_direction(large + cube(1.0, 5.0))) fails :nested_pieces
}

test "a plan may be just 1 m3 anywhere in the mine, but no smaller" {
  (low, side) = (each(0.0, 0.15, 524_287.7, 8_388_607.3, 536_870_911.3), vec3(1.0, 1.0, 0.9999))
  expect decode(file_of(cube(low, low + 1.0))).volume.to_fixed(3) == "1.000"
  expect decode(file_of(block(vec3(low, low, low), vec3(low, low, low) + side))) fails :too_small
}

expect decode("") fails :too_small
expect (decode(file_of(cube(-1e9, 1e9))).volume / 8e27 - 1.0).abs() < 1e-15

test "a damaged plan is refused or still has a volume" (at: u8, removed: u8, added: List<u8>) {
  start = Int(at) % p_obj.size
  rest = p_obj.bytes[min(start + Int(removed) % 12, p_obj.size)..]
  plan = decode(concat([p_obj.bytes[..start], added, rest])) catch _ { return }
  expect 0.999 < plan.volume <= 8e27
}
