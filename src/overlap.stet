// Measures the volume that two solids share.
//
// A solid is the sum of the tetrahedra between one point and its triangles, if those that have
// their backs to the point count as negative. That holds for any shape and any point, so the shared
// volume is a sum over pairs of tetrahedra. Nothing asks whether a point is inside a solid, and so
// faces may touch or coincide.
import extra/space { Bounds }
import ./solid { Triangle }
import ./surface { Point }

// The tetrahedron between the origin and a triangle. It's where `side.dot(point)` is positive for
// each side, and `base.dot(point)` is under `limit`.
data Cone { sides: [Point; 3], base: Point, limit: F64, sign: F64, directions: Bounds<F64> }

// The second solid is given a triangle at a time, so that it needn't fit in memory. It's quickest
// if most of them are next to the one before.
pub type Overlap { apex: Point, cones: List<Cone>, batch: List<Triangle> = [], total: F64 = 0.0 }

const batch_size = 1 << 17
const branches = 4

// Any apex gives the same answer but for rounding, which is least if it's near the solids.
pub fn Overlap.new(first: [Triangle], apex: Point) -> Overlap {
  Overlap { apex, cones: first.filter_map(triangle => cone_of(triangle.relative_to(apex))) }
}

pub fn Overlap.add(edit self, triangle: Triangle) {
  @batch.push(triangle.relative_to(@apex))
  if @batch.size == batch_size {
    @total += shared_volume(@cones, @batch)
    @batch.clear()
  }
}

// It's negative where one solid points in and the other out.
pub fn Overlap.volume(self) -> F64 { @total + shared_volume(@cones, @batch) }

// A solid that's kept whole, to be compared with many others. Each of those only costs about as
// much as its own triangles.
pub type Index { apex: Point, triangles: List<Triangle>, levels: List<List<Node>> }

pub fn Index.new(solid: [Triangle], apex: Point) -> Index {
  triangles = solid.map(triangle => triangle.relative_to(apex))
  Index { apex, levels: levels_over(triangles), triangles }
}

// It has the same sign as `Overlap.volume`.
pub fn Index.signed_volume_shared_with(self, other: [Triangle]) -> F64 {
  Overlap.new(other, @apex).cones.sum(cone => cone.volume_below(@levels, 0, @triangles))
}

// A box around the directions of some triangles, or around some nodes of the level below. `first`
// is where those begin.
data Node { box: Bounds<F64>, first: Size }

fn shared_volume(cones: [Cone], triangles: [Triangle]) -> F64 {
  levels = levels_over(triangles)
  cones.sum(cone => cone.volume_below(levels, 0, triangles))
}

// A tree of boxes, to find the few triangles that each cone may meet. The one in extra/space/bvh is
// only searched by another box, which is far too wide for a long, thin cone.
fn levels_over(triangles: [Triangle]) -> List<List<Node>> {
  var leaves = nodes_over(triangles, directions_of)
  leaves.sort_by_int(leaf => z_order(leaf.box.center()))

  var levels: List<List<Node>> = [leaves]
  while levels.last() is some(top) and top.size > branches {
    levels.push(nodes_over(top, node => node.box))
  }

  levels
}

fn nodes_over<T>(items: [T], box_of: fn(T) -> Bounds<F64>) -> List<Node> {
  List.filled_by(items.size.ceil_div(branches), i => {
    var box = Bounds.empty<F64>()
    for item in items[i * branches..].first_items(branches) { box = box.union(box_of(item)) }
    Node { box, first: i * branches }
  })
}

// Returns a box around the unit vectors that point at a triangle. Between those of its corners,
// they bulge by at most a third of the square of the longest distance between them.
fn directions_of(triangle: Triangle) -> Bounds<F64> {
  Triangle { a, b, c } = triangle
  box = Triangle { a: direction(a), b: direction(b), c: direction(c) }.bounds()
  box.expand(box.size().length_squared() / 3.0)
}

fn direction(point: Point) -> Point {
  length = point.length()
  if length > 0.0 { point * (1.0 / length) } else { point }
}

// Interleaves the bits of the three parts, so that directions that are close in this order are
// close in space. It only affects the speed.
fn z_order(direction: Point) -> Int {
  spread(direction.x) * 4 + spread(direction.y) * 2 + spread(direction.z)
}

fn spread(part: F64) -> Int { spread_bits[((part + 1.0) * 128.0).to_int_clamped(0, 255)] }

const spread_bits: List<Int> = List.filled_by(256, byte => {
  List.filled_by(8, bit => ((byte >> bit) & 1) << (3 * bit)).sum()
})

// Adds up what's shared under the nodes that begin at `first` in the last of these levels. If
// there's no level, they're triangles.
fn Cone.volume_below(self, levels: [List<Node>], first: Size, triangles: [Triangle]) -> F64 {
  nodes = levels.last() else return triangles[first..].first_items(branches)
    .sum(each => @signed_volume_shared_with(each))

  var total = 0.0
  for node in nodes[first..].first_items(branches) {
    if @may_meet(node.box) {
      total += @volume_below(levels[..levels.size - 1], node.first, triangles)
    }
  }

  total
}

// The cone's own box rules out most others, and its sides do the rest if it's long and thin.
fn Cone.may_meet(self, box: Bounds<F64>) -> Bool {
  @directions.intersects(box) and @sides.all(side => {
    furthest = side.times(box.low).max(side.times(box.high))
    furthest.x + furthest.y + furthest.z > 0.0
  })
}

// Returns none if the triangle is edge on to the origin, but for rounding. There's then no volume,
// and the sides could point anywhere.
fn cone_of(triangle: Triangle) -> Cone? {
  Triangle { a, b, c } = triangle
  signed = a.dot(b.cross(c))
  if signed.abs() <= 1e-14 * sum_of_products(a.abs(), b.abs(), c.abs()) { return none }

  sign = if signed > 0.0 { 1.0 } else { -1.0 }
  sides = [a.cross(b) * sign, b.cross(c) * sign, c.cross(a) * sign]
  Cone {
    sides,
    base: sides[0] + sides[1] + sides[2],
    limit: signed.abs(),
    sign,
    directions: directions_of(triangle),
  }
}

// Adds up the six terms of `a.dot(b.cross(c))`, whose size says how far it can be out.
fn sum_of_products(a: Point, b: Point, c: Point) -> F64 {
  a.x * (b.y * c.z + b.z * c.y) + a.y * (b.z * c.x + b.x * c.z) + a.z * (b.x * c.y + b.y * c.x)
}

// Returns the volume that's also in the tetrahedron under this triangle, with both their signs.
fn Cone.signed_volume_shared_with(self, triangle: Triangle) -> F64 {
  @sign * sum_in_front(triangle, @sides[0], 0.0, first => {
    sum_in_front(first, @sides[1], 0.0, second => {
      sum_in_front(second, @sides[2], 0.0, part => @volume_under(part))
    })
  })
}

// The triangle is between the sides. What's past the base is drawn back onto it.
fn Cone.volume_under(self, triangle: Triangle) -> F64 {
  lost = sum_in_front(triangle, @base, @limit, past => {
    kept = @share_before(past.a) * @share_before(past.b) * @share_before(past.c)
    volume_from_origin(past) * (1.0 - kept)
  })

  volume_from_origin(triangle) - lost
}

// How much of the way to this point is before the base.
fn Cone.share_before(self, point: Point) -> F64 { @limit / max(@base.dot(point), @limit) }

fn volume_from_origin(triangle: Triangle) -> F64 {
  Triangle { a, b, c } = triangle
  a.dot((b - a).cross(c - a)) / 6.0
}

// Cuts out the part of a triangle where `normal.dot(point)` is over `level`, and adds up `measure`
// over the triangles that make up that part.
fn sum_in_front(whole: Triangle, normal: Point, level: F64, measure: fn(Triangle) -> F64) -> F64 {
  var a = whole.a, b = whole.b, c = whole.c
  var at_a = normal.dot(a) - level, at_b = normal.dot(b) - level, at_c = normal.dot(c) - level
  if at_a <= 0.0 and at_b <= 0.0 and at_c <= 0.0 { return 0.0 }
  if at_a >= 0.0 and at_b >= 0.0 and at_c >= 0.0 { return measure(whole) }

  // Go around until a is in front and c isn't.
  for _ in 0..2 {
    if at_a <= 0.0 or at_c > 0.0 { (a, b, c, at_a, at_b, at_c) = (b, c, a, at_b, at_c, at_a) }
  }

  on_ac = crossing(a, c, at_a, at_c)
  if at_b <= 0.0 {
    return measure(Triangle { a, b: crossing(a, b, at_a, at_b), c: on_ac })
  }

  on_bc = crossing(b, c, at_b, at_c)
  measure(Triangle { a, b, c: on_bc }) + measure(Triangle { a, b: on_bc, c: on_ac })
}

fn crossing(front: Point, back: Point, at_front: F64, at_back: F64) -> Point {
  front + (back - front) * (at_front / (at_front - at_back))
}
