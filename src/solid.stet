// Solids that are given by the triangles around them.
import vectors { vec3 }
import extra/space { Bounds }
import ./surface { Point }

// The corners go counterclockwise as seen from outside.
pub data Triangle { a: Point, b: Point, c: Point }

pub fn Triangle.reversed(self) -> Triangle { Triangle { a: @a, b: @c, c: @b } }

pub fn Triangle.relative_to(self, origin: Point) -> Triangle {
  Triangle { a: @a - origin, b: @b - origin, c: @c - origin }
}

pub fn Triangle.bounds(self) -> Bounds<F64> {
  Bounds { low: @a.min(@b).min(@c), high: @a.max(@b).max(@c) }
}

pub fn bounds_of(triangles: [Triangle]) -> Bounds<F64> {
  var bounds = Bounds.empty<F64>()
  for triangle in triangles { bounds = bounds.union(triangle.bounds()) }
  bounds
}

// Three directions at right angles.
pub type Frame { axes: [Point; 3] }

// Returns a frame that's lined up with the largest triangle, and so with the sides of a block.
pub fn Frame.along(triangles: [Triangle]) -> Frame? {
  Triangle { a, b, c } = try triangles.max_by(each => each.normal().length_squared())
  first = try (try [b - a, c - b, a - c].min_by(edge => edge.length_squared())).normalize()
  second = try first.cross(Triangle { a, b, c }.normal()).normalize()
  Frame { axes: [first, second, first.cross(second)] }
}

fn Triangle.normal(self) -> Point { (@b - @a).cross(@c - @a) }

// Returns the box of the triangles, as measured along these axes.
pub fn Frame.bounds_of(self, triangles: [Triangle]) -> Bounds<F64> {
  var bounds = Bounds.empty<F64>()
  for Triangle { a, b, c } in triangles {
    for corner in [a, b, c] {
      bounds = bounds.expand_to_point(
        vec3(@axes[0].dot(corner), @axes[1].dot(corner), @axes[2].dot(corner))
      )
    }
  }

  bounds
}

pub fn volume_in_both(first: Bounds<F64>, second: Bounds<F64>) -> F64 {
  if not first.intersects(second) { return 0.0 }
  size = first.high.min(second.high) - first.low.max(second.low)
  size.x * size.y * size.z
}

// It's negative if the faces point in.
pub fn volume_of(triangles: [Triangle]) -> F64 {
  // The mine's own origin is so far off that rounding would swamp the sum.
  apex = triangles.first()?.a else return 0.0
  triangles.sum(face => (face.a - apex).dot((face.b - face.a).cross(face.c - face.a))) / 6.0
}
