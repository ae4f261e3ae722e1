// Checks that no two solid pieces of a plan share over 1 m3, and no two hollows.
//
// A piece is compared as a body: itself less the pieces that belong to it. So a pillar that stands
// in a hollow shares nothing with the stope around that. The comments here speak of solid pieces
// and their hollows, and go for a hollow and the solid pieces in it too.
//
// A hollow is taken off by adding its faces, which point the other way. That takes off too much
// where two hollows overlap, or where one sticks out of its piece, and a plan may do a little of
// either. The space there counts as less than nothing, and so cancels some of what another body
// really shares with this one elsewhere. For instance, two solid pieces share 1.375 m3, but measure
// as 0.625 m3, because two hollows of the first overlap inside the second. plan.tests has that
// plan, in "hollows that overlap a little don't hide what two solid pieces share".
//
// What's cancelled can't be measured exactly, so the most that it could be is added back. A plan
// may then be skipped though it shares less than 1 m3, but none is used that shares more.
part of plan

const max_shared_volume = 1.0

// `net` has all of the hollows taken off, so it never counts more than the true body, and may count
// less. `gross` keeps the space of the flawed ones, so it holds all of the true body, and counts no
// space as less than nothing. If there are no flaws, both are exact.
data Body { is_hollow: Bool, net: Piece, gross: Piece, flaws: List<Flaw> }

// A hollow that sticks out or into another. `excess` is how much too much is taken off within it.
data Flaw { piece: Piece, excess: F64 }

fn Body.new(outside: Piece, inner: [Piece]) -> Body {
  net = outside.less(inner)
  var flaws = List<Flaw>(), sound = List<Piece>()
  if not inner.is_empty() {
    index = net.index()
    for piece in inner {
      // Nothing of `net` is left within a sound hollow. Within a flawed one, some of it is less
      // than nothing, which is the hollow's own sign, and so what they share is positive.
      excess = index.signed_volume_shared_with(piece.triangles)
      if excess > rounding { flaws.push(Flaw { piece, excess }) } else { sound.push(piece) }
    }
  }

  Body { is_hollow: outside.sign() < 0, net, gross: outside.less(sound), flaws }
}

// `tree` holds the bodies' boxes.
fn check_apart(bodies: [Body], tree: bvh.Tree) fails Defect {
  for at, body in bodies {
    others = worth_measuring(bodies, at, tree)
    if others.is_empty() { continue }
    index = body.net.index()
    if others.any(other => is_too_much(body.most_shared_with(bodies[other], index))) {
      fail if body.is_hollow { :overlapping_hollows } else { :overlapping_solids }
    }
  }
}

fn is_too_much(shared: F64) -> Bool { shared > max_shared_volume + rounding }

// Returns an upper limit on what two bodies of one kind share. `index` is that of this one's `net`.
// The nets measure too little only where one's flaw lies in the other body. Where two flaws meet,
// their signs cancel and the nets measure too much, which is safe.
fn Body.most_shared_with(self, other: Body, index: Index) -> F64 {
  measured = index.signed_volume_shared_with(other.net.triangles)
  measured + @most_hidden_from(other) + other.most_hidden_from(self)
}

// Returns the most that this body's flaws can cancel of what it shares with another. Each cancels
// no more than its excess, and no more than the other body has within it, which `gross` can only
// overstate.
fn Body.most_hidden_from(self, other: Body) -> F64 {
  @flaws.sum(flaw => {
    reached = other.gross.signed_volume_shared_with(flaw.piece).abs()

    // A body that stands wholly in the hollow shares nothing with this one, so nothing is hidden.
    is_wholly_inside = reached >= other.gross.volume.abs() - rounding
    if is_wholly_inside { 0.0 } else { min(reached, flaw.excess) }
  })
}

// Returns the positions of the bodies of the same kind that this one has to be measured against.
// Two shortcuts leave out most of them, for speed alone: bodies share no more than their boxes do.
fn worth_measuring(bodies: [Body], at: Size, tree: bvh.Tree) -> List<Int> {
  body = bodies[at]
  var near = List<Int>()
  tree.query_box(body.net.bounds, edit near)
  near.retain(other => is_paired_with(bodies, at, other))
  near.retain(other => boxes_clash(body.net.bounds, bodies[other].net.bounds))

  // The boxes of slices that lie at a slant overlap, unless they're turned to match.
  if not near.is_empty() and Frame.along(body.net.triangles) is some(frame) {
    box = frame.bounds_of(body.net.triangles)
    near.retain(other => boxes_clash(box, frame.bounds_of(bodies[other].net.triangles)))
  }

  near
}

// Each pair of one kind is measured once, from the body that has more triangles.
fn is_paired_with(bodies: [Body], at: Size, other: Int) -> Bool {
  (bodies[other].net.triangles.size, other) < (bodies[at].net.triangles.size, at)
    and bodies[other].is_hollow == bodies[at].is_hollow
}

fn boxes_clash(first: Bounds<F64>, second: Bounds<F64>) -> Bool {
  is_too_much(solid.volume_in_both(first, second))
}
