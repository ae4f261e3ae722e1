// Checks that a plan's pieces count no space twice. A piece is a closed surface of faces that are
// joined by their edges. It's solid if they point out, and a hollow if they point in.
//
// This file judges how the pieces nest, and plan_bodies.stet whether those side by side overlap.
part of plan

// A piece counts as inside another if this much of its volume is, and its box sticks out of the
// other's by no more than this many meters. So a hollow may lie right on a wall, though the export
// has rounded their corners differently.
const min_share_inside = 0.999
const max_overhang = 0.001

// Its volume is negative if it's a hollow.
data Piece { triangles: List<Triangle>, volume: F64, bounds: Bounds<F64> }

// The edges only show that the faces of each piece agree. A piece that's the wrong way around would
// count against the others, and the space that two share would count twice.
fn check_pieces(triangles: [Triangle], piece_of: [Size]) fails Defect {
  pieces = group_into_pieces(triangles, piece_of)
  tree = bvh.new(pieces.map(piece => piece.bounds))

  var inner = List.filled(pieces.size, List<Piece>())
  for piece in pieces {
    around = pieces_around(piece, pieces, tree)
    check_nesting(piece, around, pieces)
    if owner_of(piece, around, pieces) is some(owner) { inner[owner].push(piece) }
  }

  check_apart(List.filled_by(pieces.size, i => Body.new(pieces[i], inner[i])), tree)
}

// `piece_of` has a number for each triangle. A flat piece points neither way, and is left out.
fn group_into_pieces(triangles: [Triangle], piece_of: [Size]) -> List<Piece> {
  var groups = Map<Size, List<Triangle>>()
  for face, triangle in triangles { groups.get_or_insert(piece_of[face], []).push(triangle) }
  groups
    .map((_, group) => Piece {
      triangles: group,
      volume: solid.volume_of(group),
      bounds: solid.bounds_of(group),
    })
    .filter(piece => piece.volume.abs() > rounding)
}

// Returns the positions of the pieces that this one is inside. `tree` holds all of their boxes.
fn pieces_around(piece: Piece, pieces: [Piece], tree: bvh.Tree) -> List<Int> {
  var near = List<Int>()
  tree.query_box(piece.bounds, edit near)
  near.retain(other => pieces[other].encloses(piece))
  near
}

// Each solid piece counts the space inside it once, and each hollow takes that off again. The space
// just inside this piece has to end up counted once or not at all.
fn check_nesting(piece: Piece, around: [Int], pieces: [Piece]) fails Defect {
  times_counted = around.sum(other => pieces[other].sign()) + piece.sign()
  if times_counted < 0 { fail :mixed_directions }
  if times_counted > 1 { fail :nested_pieces }
}

// A hollow belongs to the smallest solid piece around it, and a solid piece to the smallest hollow.
fn owner_of(piece: Piece, around: [Int], pieces: [Piece]) -> Int? {
  opposite = around.filter(other => pieces[other].sign() != piece.sign())
  opposite.min_by(other => pieces[other].volume.abs())
}

fn Piece.sign(self) -> Int {
  if @volume > 0.0 { 1 } else { -1 }
}

// Whether the other piece is inside this one, whichever way each of them points.
fn Piece.encloses(self, inner: Piece) -> Bool {
  if @volume.abs() <= inner.volume.abs() { return false }
  if not @bounds.expand(max_overhang).contains_bounds(inner.bounds) { return false }
  @signed_volume_shared_with(inner).abs() > min_share_inside * inner.volume.abs()
}

// It's negative where one is solid and the other hollow. `index` gives the same answer, and is
// quicker for a piece that's compared with many others.
fn Piece.signed_volume_shared_with(self, other: Piece) -> F64 {
  if not @bounds.intersects(other.bounds) { return 0.0 }
  var overlap = Overlap.new(other.triangles, other.bounds.center())
  for triangle in @triangles { overlap.add(triangle) }
  overlap.volume()
}

fn Piece.index(self) -> Index { Index.new(@triangles, @bounds.center()) }

// The inner pieces point the other way, so they count against this one.
fn Piece.less(self, inner: [Piece]) -> Piece {
  Piece {
    triangles: @triangles + inner.flat_map(piece => piece.triangles),
    volume: @volume + inner.sum(piece => piece.volume),
    bounds: @bounds,
  }
}
