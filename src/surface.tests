import ./logger { Sample, level, octahedron }
import ./scan { Position }

fn has_corner(scan: Scan, expected: Point) -> Bool {
  var is_found = false
  Surface.of(scan).each_triangle((a, b, c, _) => {
    if [a, b, c].any(corner => (corner - expected).length() < 1e-6) { is_found = true }
  })

  is_found
}

// A scan whose only 9 m reading is the first one of its middle ring.
fn spike(tilt: Tilt, start: u16) -> Scan {
  Scan { header, rings } = octahedron(1000)
  middle = Ring { polar_angle: 900, start, readings: [9000, 1000, 1000, 1000] }
  position = Position { east: 100_000, north: 200_000, elevation: -300_000 }
  Scan { header: Header { ..header, position, tilt }, rings: [rings[0], middle, rings[2]] }
}

test "azimuths go counterclockwise from the east" {
  expect has_corner(spike(level, 0), vec3(109.0, 200.0, -300.0))
  expect has_corner(spike(level, 1), vec3(100.0, 209.0, -300.0))
}

test "yaw, pitch and roll turn about z, y and x" {
  expect has_corner(spike(Tilt { ..level, yaw: 90_000 }, 0), vec3(100.0, 209.0, -300.0))
  expect has_corner(spike(Tilt { ..level, pitch: 90_000 }, 0), vec3(100.0, 200.0, -309.0))
  expect has_corner(spike(Tilt { ..level, roll: 90_000 }, 1), vec3(100.0, 200.0, -291.0))
}

test "pitch and roll are about the scanner's own axes, as the turns before have left them" {
  yawed = Tilt { yaw: 90_000, pitch: 30_000, roll: 0 }
  expect has_corner(spike(yawed, 0), vec3(100.0, 200.0 + 4.5 * F64(3).sqrt(), -304.5))
  pitched = Tilt { yaw: 0, pitch: 90_000, roll: 90_000 }
  expect has_corner(spike(pitched, 1), vec3(109.0, 200.0, -300.0))
}

fn key(point: Point) -> (u64, u64, u64) { (point.x.bits(), point.y.bits(), point.z.bits()) }

test "the surface is closed: each edge is crossed as often one way as the other" (sample: Sample) {
  var crossings = Map<((u64, u64, u64), (u64, u64, u64)), Int>()
  Surface.of(sample.to_scan()).each_triangle((a, b, c, _) => {
    for (from, to) in [(a, b), (b, c), (c, a)] { crossings.increment((key(from), key(to))) }
  })

  expect not crossings.is_empty()
  for (from, to), count in crossings { expect crossings.get((to, from)) == count }
}

test "no triangle has its back to the scanner" (sample: Sample) {
  surface = Surface.of(Sample { ..sample, position: logger.origin }.to_scan())
  surface.each_triangle((a, b, c, _) => {
    expect a.dot(b.cross(c)) >= -1e-12 * a.length() * b.length() * c.length()
  })
}
