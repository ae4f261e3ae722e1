import vectors { vec3 }
import extra/space { Quat }
import ./designer { Face, Notched, cube, plan_of, shared_by_blocks, turn_of }

fn shared_by(first: [Face], second: [Face], apex: Point) -> F64 {
  var overlap = Overlap.new(plan_of(first).triangles, apex)
  for triangle in plan_of(second).triangles { overlap.add(triangle) }
  overlap.volume()
}

test "two cubes, from inside, outside, a face, an edge or a corner" {
  places = [-5.0, 0.0, 1.0, 1.5, 2.0]
  apex = vec3(each(places), each(places), each(places))
  for (low, high, expected) in [
    (1.0, 3.0, 1.0),
    (0.0, 2.0, 8.0),
    (-1.0, 4.0, 8.0),
    (2.0, 4.0, 0.0),
  ] {
    expect (shared_by(cube(0.0, 2.0), cube(low, high), apex) - expected).abs() < 1e-12
  }
}

// Once they're turned and moved, faces that coincided are a rounding error apart.
test "notched blocks share what their parts do, however they're turned and wherever they are" (
  first: Notched,
  second: Notched,
  degrees: [u8; 3],
) {
  turn = each(Quat.identity<F64>(), turn_of(degrees))
  (apex, error) = each((vec3(0.0, 0.0, 0.0), 1e-10), (vec3(512_000.1, 7_250_000.2, -800.3), 1e-6))
  [one, other] = [first, second].map(notched => {
    notched.faces().map(face => face.map(corner => turn.rotate(corner) + apex))
  }) else panic("there are two")

  expected = shared_by_blocks(first.blocks(), second.blocks())
  expect (shared_by(one, other, apex) - expected).abs() < error
}

test "a triangle that's a line through the apex adds nothing" (degrees: [u8; 3]) {
  turn = turn_of(degrees)
  outline: List<(F64, F64)> = [(-1.3, 0), (0.7, 0), (1.7, 0), (1.7, 2), (-1.3, 2)]
  faces = designer.prism(outline, 0.0, 2.0).map(face => face.map(corner => turn.rotate(corner)))
  expect (shared_by(faces, cube(-9.0, 9.0), vec3(0.0, 0.0, 0.0)) - 12.0).abs() < 1e-10
}

test "a solid may be far longer or larger than the other" {
  long = designer.block(vec3(-1e9, -1.0, -1.0), vec3(1e9, 1.0, 1.0))
  expect (shared_by(long, cube(-2.0, 2.0), vec3(0.5, 0.0, 0.25)) - 16.0).abs() < 1e-5
  expect (shared_by(cube(-1e9, 1e9), cube(-2.0, 2.0), vec3(0.5, 0.0, 0.25)) - 64.0).abs() < 1e-10
}

fn ball(center: Point, radius: F64, slices: Int) -> List<Triangle> {
  corners = List.filled_by(slices + 1, row => List.filled_by(slices, step => {
    polar = space.direction_from_degrees(180.0 * F64(row) / F64(slices))
    azimuth = space.direction_from_degrees(360.0 * F64(step) / F64(slices))
    center + vec3(azimuth.x * polar.y, azimuth.y * polar.y, polar.x) * radius
  }))

  var triangles = List<Triangle>()
  for row in 0..slices {
    for step in 0..slices {
      (above, below, next) = (corners[row], corners[row + 1], (step + 1) % slices)
      triangles.push(Triangle { a: above[step], b: below[step], c: below[next] })
      triangles.push(Triangle { a: above[step], b: below[next], c: above[next] })
    }
  }

  triangles
}

test "the tree finds every pair that shares anything" (slices: [u8; 2], places: [i8; 4]) {
  [x, y, z, w] = places.map(place => F64(place % 30) / 10.0) else panic("there are four")
  cones = ball(vec3(x, y, 0.0), 2.0, 3 + Int(slices[0]) % 6).filter_map(cone_of)
  triangles = ball(vec3(0.0, z, w), 2.5, 3 + Int(slices[1]) % 12)
  every_pair =
    cones.sum(cone => triangles.sum(triangle => cone.signed_volume_shared_with(triangle)))
  expect (shared_volume(cones, triangles) - every_pair).abs() < 1e-10
}

test "a solid may fill a batch, or more than one" {
  triangles = ball(vec3(0.0, 0.0, 0.0), 2.0, each(256, 258))
  east = designer.block(vec3(0.0, -3.0, -3.0), vec3(3.0, 3.0, 3.0))
  var overlap = Overlap.new(plan_of(east).triangles, vec3(0.1, 0.2, 0.3))
  for triangle in triangles { overlap.add(triangle) }

  expect triangles.size >= batch_size
  expect (overlap.volume() - solid.volume_of(triangles) / 2.0).abs() < 1e-9
}
