// The rule that README.md gives for filling in, for claims.
part of ring

// An echo is kept. Any other range is in proportion to the angle across its gap, rounded down.
spec fn is_range_at(readings: [u32], at: Int, range: Int) -> Bool {
  if around(readings, at) != 0 { return range == around(readings, at) }
  any before: Int, after: Int { is_range_in_gap(readings, before, after, at, range) }
}

spec fn is_range_in_gap(readings: [u32], before: Int, after: Int, at: Int, range: Int) -> Bool {
  (from, to) = (around(readings, before), around(readings, after))
  before < at < after
    and is_gap(readings, before, after)
    and range == in_proportion(from, to, at - before, after - before)
}

spec fn in_proportion(from: Int, to: Int, steps: Int, width: Int) -> Int {
  if width > 0 { from + ((to - from) * steps).floor_div(width) } else { from }
}

proof fn gap_gives_range(readings: [u32], before: Int, after: Int, at: Int, range: Int) {
  require is_range_in_gap(readings, before, after, at, range)
  require -65_535 <= before, after <= 2 * 65_535
  claim is_range_at(readings, at, range)
}

// Whether there are echoes at these two positions, and none between them.
spec fn is_gap(readings: [u32], before: Int, after: Int) -> Bool {
  around(readings, before) != 0
    and around(readings, after) != 0
    and every at in before + 1..after { around(readings, at) == 0 }
}

// The reading at a position in the turn before the ring, the ring itself, or the turn after it.
spec fn around(readings: [u32], at: Int) -> Int {
  turns = if at < 0 { -1 } else if at < readings.size { 0 } else { 1 }
  Int(readings.get(at - turns * readings.size) else 0)
}
