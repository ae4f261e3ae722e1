import vectors { vec3 }
import ./designer { Face, Notched, block, cube, inside_out, plan_of, stope_plan }
import ./logger { Sample, octahedron, octahedron_with, origin, ring_at }
import ./ring { Ring }
import ./scan { Header, Position, Tilt }
import ./surface { Point }
import ./surveyor { degrees, survey_stope }
import ./void

fn fit_among(scan: Scan, plans: [(Text, List<Face>)]) -> Fit? {
  cavity = Cavity.of(scan, void.measure(scan).volume)
  files = plans.map(((name, faces)) => PlanFile { name, hash: "", plan: plan_of(faces) })
  cavity.best_fit(files.filter(file => cavity.may_fit(file.plan)))
}

// Returns the planned volume, the void's, the overbreak and the underbreak.
fn figures(scan: Scan, faces: [Face]) -> Text {
  fit = fit_among(scan, [("p", faces)]) else return "no fit"
  [fit.planned, fit.volume, fit.overbreak, fit.underbreak].map(each => each.to_fixed(3)).join(" ")
}

const small = octahedron(3000)
const p_block = block(vec3(-2.0, -2.0, -2.0), vec3(2.0, 2.0, 3.0))

expect figures(small, p_block) == "80.000 36.000 3.333 47.333"
expect figures(small, inside_out(p_block)) == "80.000 36.000 3.333 47.333"

test "the scanner may be outside the plan, or on its corner" {
  expect figures(small, block(vec3(0.5, -0.5, -1.0), vec3(1.5, 0.5, 1.0)))
    == "2.000 36.000 34.000 0.000"
  expect figures(small, cube(0.0, 1.2)) == "1.728 36.000 34.308 0.036"
}

test "a plan may leave a pillar" {
  var outline: List<(F64, F64)> = [(-3, -3), (3, -3), (3, 1), (1, 1), (1, 3), (-3, 3)]
  outline.rotate_left(each(0..6))
  expect figures(small, designer.prism(outline, -3.0, 3.0)) == "192.000 36.000 0.333 156.333"
}

test "a plan may be the void itself" {
  around = [vec3(3.0, 0.0, 0.0), vec3(0.0, 3.0, 0.0), vec3(-3.0, 0.0, 0.0), vec3(0.0, -3.0, 0.0)]
  var faces = List<Face>()
  for i, corner in around {
    faces.push([vec3(0.0, 0.0, 3.0), corner, around[(i + 1) % 4]])
    faces.push([vec3(0.0, 0.0, -3.0), around[(i + 1) % 4], corner])
  }

  expect figures(small, faces) == "36.000 36.000 0.000 0.000"
}

test "a stope that broke 2 m west of its plan" {
  expect figures(survey_stope(), stope_plan(east: 2.0)) == "24000.000 23986.834 1596.961 1610.127"
}

test "a blind spot shows as underbreak" {
  expect figures(survey_stope(degrees(0, 145)), stope_plan(east: 0.0))
    == "24000.000 15852.881 0.170 8147.289"
}

test "a plan may lie where readings were filled in, outside the box in the report" {
  scan = octahedron_with(ring_at(900, [0, 3000, 3000, 3000]))
  expect void.measure(scan).bounds.high.x == 0.0
  expect figures(scan, block(vec3(0.5, -0.5, -1.0), vec3(1.5, 0.5, 1.0)))
    == "2.000 36.000 34.000 0.000"
}

test "a plan has to share more than half of the smaller volume" {
  expect figures(small, block(vec3(2.0, -2.0, -2.0), vec3(6.0, 2.0, 3.0))) == "no fit"
  expect figures(small, cube(5.0, 9.0)) == "no fit"
  expect figures(small, block(vec3(-0.001, -3.0, -3.0), vec3(3.0, 3.0, 3.0)))
    == "108.036 36.000 17.982 90.018"

  // The void's face cuts this cube through its middle.
  expect figures(small, cube(0.5, 1.5)) == "no fit"
  expect figures(small, cube(0.499, 1.499)) == "1.000 36.000 35.498 0.498"
}

test "a plan that shares just half doesn't fit, however the sum is rounded" (sample: Sample) {
  scan = Scan { header: Header { ..small.header, tilt: sample.tilt }, rings: small.rings }
  expect figures(scan, block(vec3(0.0, -9.0, -9.0), vec3(9.0, 9.0, 9.0))) == "no fit"
}

test "the best match is taken, of those that fit" {
  // The first matches by 8.1% and the last by 4.7%, but 9.216 m3 is too little of either to fit.
  corner = block(vec3(0.6, -3.0, -3.0), vec3(3.0, 3.0, 3.0))
  plans: List<(Text, List<Face>)> = [("a", corner), ("b", cube(0.0, 1.0)), ("c", cube(0.0, 1.2))]
  expect fit_among(small, each(copy plans, plans.reversed()))?.name == "c"
}

test "a tie to three places goes to the first name in byte order" {
  (first, second) =
    each(("Q.OBJ", "p.obj"), ("a.obj", "a.obj.obj"), (system.decode_file_name([0x80]), "é"))

  // They match by 2.7781% and 2.7778%, and the last one by 2.7786%.
  plans: List<(Text, List<Face>)> = [(second, cube(-0.50002, 0.50002)), (first, cube(-0.5, 0.5))]
  expect fit_among(small, each(copy plans, plans.reversed()))?.name == first
  expect fit_among(small, [plans[1], (second, cube(-0.5, 0.5001))])?.name == second
}

// Keeps the part of a polygon whose `height` is 0 or more.
fn clipped(polygon: [Point], height: fn(Point) -> F64) -> List<Point> {
  var kept = List<Point>()
  for i, from in polygon {
    to = polygon[(i + 1) % polygon.size]
    if height(from) >= 0.0 { kept.push(from) }
    if (height(from) >= 0.0) != (height(to) >= 0.0) {
      kept.push(from.mix(to, height(from) / (height(from) - height(to))))
    }
  }

  kept
}

// A plain model, which adds up upright columns in place of cones from the scanner. Returns how much
// of the void is over the block's outline and above this level.
fn modeled_volume_above(scan: Scan, low: Point, high: Point, level: F64) -> F64 {
  var total = 0.0
  Surface.of(scan).each_triangle((a, b, c, _) => {
    var part = clipped([a, b, c], point => point.z - level)
    part = clipped(clipped(part, point => point.x - low.x), point => high.x - point.x)
    part = clipped(clipped(part, point => point.y - low.y), point => high.y - point.y)
    for i in 2..part.size {
      area = (part[i - 1] - part[0]).cross(part[i] - part[0]).z / 2.0
      total += area * ((part[0].z + part[i - 1].z + part[i].z) / 3.0 - level)
    }
  })

  total
}

// Any shape of scan, at the origin and with readings of up to 8 m, so that it's a plan's size.
fn near_the_plans(sample: Sample) -> Scan {
  var readings = sample.readings
  for edit row in readings {
    for edit range in row { range = range % 9 * 1000 }
  }

  Sample { ..sample, position: origin, readings }.to_scan()
}

test "a void of any shape agrees with a plain model" (sample: Sample, notched: Notched) {
  (scan, planned) = (near_the_plans(sample), plan_of(notched.faces()))
  volume = void.measure(scan).volume
  shared = notched.blocks().sum(((low, high)) => {
    modeled_volume_above(scan, low, high, low.z) - modeled_volume_above(scan, low, high, high.z)
  })

  expect (Cavity.of(scan, volume).shared_with(planned) - shared).abs() < 1e-9

  fit = fit_among(scan, [("p", notched.faces())])
  expect (fit is not none) == (shared > min(volume, planned.volume) / 2.0 + 1e-6)
  if fit is some(found) {
    expect (found.overbreak - (volume - shared)).abs() < 1e-9 and found.overbreak >= 0.0
    expect (found.underbreak - (planned.volume - shared)).abs() < 1e-9 and found.underbreak >= 0.0
  }
}

test "a plan that holds all of a void has no overbreak, at any size or place" (sample: Sample) {
  scan = sample.to_scan()
  cavity = Cavity.of(scan, void.measure(scan).volume)
  size = cavity.reach.size().length()
  shared = cavity.shared_with(plan_of(cube(-1e9, 1e9)))
  if plan_of(cube(-1e9, 1e9)).bounds.contains_bounds(cavity.reach) {
    expect (shared - cavity.volume).abs() <= 1e-12 * size.powi(3)
  }

  expect -1e-12 * size.powi(3) <= shared <= cavity.volume + 1e-12 * size.powi(3)
}

test "a sliver that rounding has turned around counts as it does in the volume" {
  position = Position { ..origin, north: 33_554_432_000 }
  header = Header { readings_per_ring: 3, position, tilt: Tilt { yaw: 0, pitch: 0, roll: 1 } }
  scan = Scan {
    header,
    rings: [ring_at(0, [1000, 0, 0]), ring_at(4, [1000, 0, 0]), ring_at(1800, [236, 4, 0])],
  }

  cavity = Cavity.of(scan, void.measure(scan).volume)
  expect (cavity.shared_with(plan_of(cube(-1e9, 1e9))) - cavity.volume).abs() < 1e-15
}

// All that's in the plan or the void but not in both, as a share of all that's in either.
fn mismatch(fit: Fit) -> F64 {
  (fit.overbreak + fit.underbreak) / (fit.planned + fit.overbreak)
}

test "no plan that fits is more like the void than the one that's taken" (
  plans: [Notched; 3],
  sides: [u8; 2],
) {
  // The cubes are around the scanner, from slots that are inside the void to a level's outline.
  cubes = sides.map(side => cube(-0.5 - F64(side) / 16.0, 0.5 + F64(side) / 16.0))
  all = plans.map(Notched.faces) + cubes
  named = List.filled_by(all.size, i => ("{i}", all[i]))
  taken = fit_among(small, named) else panic("a cube around the scanner fits")
  for other in named.filter_map(one => fit_among(small, [one])) {
    expect mismatch(taken) <= mismatch(other) + 0.00001
  }
}

test "starting the rings at another angle changes nothing" (sample: Sample, plans: [Notched; 2]) {
  scan = near_the_plans(sample)
  rings = scan.rings.map(ring => Ring {
    ..ring,
    start: u16((ring.start + 1) % ring.readings.size),
    readings: ring.readings[1..] + ring.readings[..1],
  })

  named: List<(Text, List<Face>)> = [("a", plans[0].faces()), ("b", plans[1].faces())]
  expect fit_among(Scan { header: scan.header, rings }, named) == fit_among(scan, named)
}
