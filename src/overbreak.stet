// Finds the plan that a scan was blasted to, and how far the void strays from it.
import parallel
import system
import extra/space { Bounds }
import ./overlap { Overlap }
import ./plan { Plan }
import ./scan { Scan }
import ./solid { Triangle }
import ./surface { Surface }
import ./void { max_total }

pub data PlanFile { name: Text, hash: Text, plan: Plan }

// A plan's name and hash, and volumes in cubic meters. `volume` is the void's.
pub data Fit { name: Text, hash: Text, planned: F64, volume: F64, overbreak: F64, underbreak: F64 }

// Returns a volume as a percentage of the planned one.
pub fn Fit.percent(self, part: F64) -> F64 { part / @planned * 100.0 }

// A void, to compare with plans. `reach` is the box of its whole surface, which filled-in readings
// may take past the box in the report.
pub type Cavity { surface: Surface, pub readonly volume: F64, reach: Bounds<F64> }
  claim 0.0 <= @volume <= max_total

// `volume` is the one that was measured for the report.
pub fn Cavity.of(scan: Scan, volume: F64) -> Cavity {
  proved require 0.0 <= volume <= max_total
  claim result.volume == volume

  surface = Surface.of(scan)
  var reach = Bounds.empty<F64>()
  surface.each_triangle((a, b, c, _) => { reach = reach.union(Triangle { a, b, c }.bounds()) })
  Cavity { surface, volume, reach }
}

// A quick test that rules out most plans, since the solids can't share more than their boxes do.
pub fn Cavity.may_fit(self, plan: Plan) -> Bool {
  fits(solid.volume_in_both(@reach, plan.bounds), plan.volume, @volume)
}

pub fn Cavity.best_fit(self, files: [PlanFile]) -> Fit? {
  claim if result is some(fit) { fit.volume == @volume and is_balanced(fit) }
  claim if result is some(fit) {
    any file in files {
      fit.name == file.name and fit.hash == file.hash and fit.planned == file.plan.volume
    }
  }

  shared = parallel.map(files, file => @shared_with(file.plan))
  best = try choose(files, shared, @volume)
  fit_of(files[best], shared[best], @volume)
}

fn Cavity.shared_with(self, plan: Plan) -> F64 {
  scanner = @surface.scanner()
  var overlap = Overlap.new(plan.triangles, scanner)
  @surface.each_triangle((a, b, c, _) => {
    // Rounding can turn a sliver's back to the scanner, and the void's volume counts it anyway.
    is_turned = (a - scanner).dot((b - scanner).cross(c - scanner)) < 0.0
    overlap.add(if is_turned { Triangle { a, b, c }.reversed() } else { Triangle { a, b, c } })
  })

  overlap.volume()
}

// Returns the position of the plan to take, given the volume that each shares with the void.
fn choose(files: [PlanFile], shared: [F64], volume: F64) -> Size? {
  proved require shared.size == files.size, 0.0 <= volume <= max_total
  claim is_best_of(files.size, result, files, shared, volume)

  var best: Size? = none
  for i, file in files {
    invariant is_best_of(i, best, files, shared, volume)

    if not fits(shared[i], file.plan.volume, volume) { continue }
    score = match_of(shared[i], file.plan.volume, volume)
    if best is some(at) {
      best_score = match_of(shared[at], files[at].plan.volume, volume)
      if not is_better(score, file.name, best_score, files[at].name) { continue }
    }

    best = i
  }

  best
}

fn fits(shared: F64, planned: F64, volume: F64) -> Bool {
  shared > min(planned, volume) / 2.0 + plan.rounding
}

// Returns the shared volume as a percentage of all that's in the plan or the void, in thousandths.
fn match_of(shared: F64, planned: F64, volume: F64) -> F64 {
  proved require shared >= 0.0,
    plan.least_volume <= planned <= max_total,
    0.0 <= volume <= max_total
  claim result >= 0.0 and result == rounded_match(shared, planned, volume)

  both = capped_shared_volume(shared, planned, volume)
  (both / (planned + volume - both) * 100_000.0).round()
}

// Returns the shared volume, but no more than is in the plan or the void. Rounding can take it just
// past one that lies wholly inside the other.
fn capped_shared_volume(shared: F64, planned: F64, volume: F64) -> F64 {
  min(shared, min(planned, volume))
}

fn is_better(score: F64, name: Str, other_score: F64, other_name: Str) -> Bool {
  if score != other_score { return score > other_score }
  system.raw_name_bytes(name) < system.raw_name_bytes(other_name)
}

fn fit_of(file: PlanFile, shared: F64, volume: F64) -> Fit {
  proved require 0.0 <= volume <= max_total, shared >= 0.0
  claim is_balanced(result)

  planned = file.plan.volume
  both = capped_shared_volume(shared, planned, volume)
  Fit {
    name: file.name,
    hash: file.hash,
    planned,
    volume,
    overbreak: volume - both,
    underbreak: planned - both,
  }
}

// Neither figure is negative or more than the volume that it's part of, and they add up.
pub spec fn is_balanced(fit: Fit) -> Bool {
  0.0 <= fit.overbreak <= fit.volume
    and 0.0 <= fit.underbreak <= fit.planned
    and (fit.planned + fit.overbreak - fit.underbreak - fit.volume).abs()
      <= 1e-14 * (fit.planned + fit.volume)
}

// Whether `best` is the one to take among the first `count` of the files, by the rule in README.md.
spec fn is_best_of(count: Int, best: Size?, files: [PlanFile], shared: [F64], volume: F64) -> Bool {
  if not (count <= files.size and count <= shared.size) { return false }
  at = best else return every i in 0..count { not is_fit(shared[i], files[i].plan.volume, volume) }
  at < count and is_fit(shared[at], files[at].plan.volume, volume) and every i in 0..count {
    if is_fit(shared[i], files[i].plan.volume, volume) {
      this = rounded_match(shared[i], files[i].plan.volume, volume)
      taken = rounded_match(shared[at], files[at].plan.volume, volume)
      this < taken
        or (this == taken
          and system.raw_name_bytes(files[at].name) <= system.raw_name_bytes(files[i].name))
    }
  }
}

// What's in both as a percentage of what's in either, in thousandths. No more can be in both than
// is in one.
spec fn rounded_match(shared: F64, planned: F64, volume: F64) -> F64 {
  both = min(shared, min(planned, volume))
  (both / (planned + volume - both) * 100_000.0).round()
}

spec fn is_fit(shared: F64, planned: F64, volume: F64) -> Bool {
  shared > min(planned, volume) / 2.0 + 0.000001
}

// Any of the rings may be rotated, and not a bit changes in which plans are kept or in the result.
pub proof fn rotation_changes_no_fit(scan: Scan, rotated: Scan, steps: [Int], volume: F64) {
  require rotated.header == scan.header, 0.0 <= volume <= max_total
  require rotated.rings.size == scan.rings.size, steps.size == scan.rings.size
  require every i, ring in scan.rings { void.is_rotation(ring, rotated.rings[i], steps[i]) }

  claim if Cavity.of(scan, volume) returns cavity { identical(Cavity.of(rotated, volume), cavity) }

  void.rotation_changes_nothing(scan, rotated, steps)
}
