// Checks that a plan's pieces count no space twice.
part of plan

const max_shared_volume = 1.0

// Its volume is negative if it points in, as a hollow does.
data Piece { triangles: List<Triangle>, volume: F64, bounds: Bounds<F64> }

// The edges only show that the faces of each piece agree. A piece that's the wrong way around would
// count against the others, and the space that two share would count twice.
fn check_pieces(triangles: [Triangle], piece_of: [Size]) fails Defect {
  var groups = Map<Size, List<Triangle>>()
  for face, triangle in triangles { groups.get_or_insert(piece_of[face], []).push(triangle) }
  pieces = groups
    .map((_, group) => Piece {
      triangles: group,
      volume: solid.volume_of(group),
      bounds: solid.bounds_of(group),
    })
    .filter(piece => piece.volume.abs() > rounding)

  tree = bvh.new(pieces.map(piece => piece.bounds))
  var near = List<Int>(), inner = List.filled(pieces.size, List<Piece>())
  for piece in pieces {
    tree.query_box(piece.bounds, edit near)
    around = near.filter(other => pieces[other].encloses(piece))

    // How many times the space just inside this piece is counted.
    count = around.sum(other => pieces[other].sign()) + piece.sign()
    if count < 0 { fail :mixed_directions }
    if count > 1 { fail :nested_pieces }

    opposite = around.filter(other => pieces[other].sign() != piece.sign())
    if opposite.min_by(other => pieces[other].volume.abs()) is some(innermost) {
      inner[innermost].push(piece)
    }
  }

  check_apart(List.filled_by(pieces.size, i => Body.new(pieces[i], inner[i])), tree)
}

fn Piece.sign(self) -> Int {
  if @volume > 0.0 { 1 } else { -1 }
}

fn Piece.encloses(self, inner: Piece) -> Bool {
  if @volume.abs() <= inner.volume.abs() { return false }
  if not @bounds.expand(0.001).contains_bounds(inner.bounds) { return false }
  @volume_shared_with(inner) > 0.999 * inner.volume.abs()
}

fn Piece.volume_shared_with(self, other: Piece) -> F64 {
  if not @bounds.intersects(other.bounds) { return 0.0 }
  var overlap = Overlap.new(other.triangles, other.bounds.center())
  for triangle in @triangles { overlap.add(triangle) }
  overlap.volume().abs()
}

// The inner pieces point the other way, so they count against this one.
fn Piece.less(self, inner: [Piece]) -> Piece {
  Piece {
    triangles: @triangles + inner.flat_map(piece => piece.triangles),
    volume: @volume + inner.sum(piece => piece.volume),
    bounds: @bounds,
  }
}

fn Piece.index(self) -> Index { Index.new(@triangles, @bounds.center()) }

// A solid piece less its hollows, or a hollow less the solid pieces in it. `net` has them all taken
// off, and so may be too small. `gross` only has those that have no flaw, and so may be too large.
data Body { is_hollow: Bool, net: Piece, gross: Piece, flaws: List<Flaw> }

// An inner piece that takes `excess` too much off its body, by sticking out or into another.
data Flaw { piece: Piece, excess: F64 }

fn Body.new(outside: Piece, inner: [Piece]) -> Body {
  net = outside.less(inner)
  var flaws = List<Flaw>(), sound = List<Piece>()
  if not inner.is_empty() {
    index = net.index()
    for piece in inner {
      excess = index.volume_shared_with(piece.triangles)
      if excess > rounding { flaws.push(Flaw { piece, excess }) } else { sound.push(piece) }
    }
  }

  Body { is_hollow: outside.sign() < 0, net, gross: outside.less(sound), flaws }
}

// Returns the most that this body's flaws can hide of what it shares with another.
fn Body.doubt(self, other: Body) -> F64 {
  @flaws.sum(flaw => {
    reached = other.gross.volume_shared_with(flaw.piece)
    is_wholly_inside = reached >= other.gross.volume.abs() - rounding
    if is_wholly_inside { 0.0 } else { min(reached, flaw.excess) }
  })
}

// `tree` holds the bodies' boxes.
fn check_apart(bodies: [Body], tree: bvh.Tree) fails Defect {
  var near = List<Int>()
  for at, body in bodies {
    // Each pair is measured once, from the body that has more triangles.
    tree.query_box(body.net.bounds, edit near)
    near.retain(i => {
      (bodies[i].net.triangles.size, i) < (body.net.triangles.size, at)
        and bodies[i].is_hollow == body.is_hollow
        and boxes_clash(body.net.bounds, bodies[i].net.bounds)
    })

    // The boxes of slices that lie at a slant overlap, unless they're turned to match.
    if not near.is_empty() and Frame.along(body.net.triangles) is some(frame) {
      box = frame.bounds_of(body.net.triangles)
      near.retain(i => boxes_clash(box, frame.bounds_of(bodies[i].net.triangles)))
    }

    if near.is_empty() { continue }
    index = body.net.index()
    for i in near {
      other = bodies[i]
      shared = index.volume_shared_with(other.net.triangles)
      if is_too_much(shared + body.doubt(other) + other.doubt(body)) {
        fail if body.is_hollow { :overlapping_hollows } else { :overlapping_solids }
      }
    }
  }
}

fn boxes_clash(first: Bounds<F64>, second: Bounds<F64>) -> Bool {
  is_too_much(solid.volume_in_both(first, second))
}

fn is_too_much(shared: F64) -> Bool { shared > max_shared_volume + rounding }
