// The rule that README.md gives for strays, for claims. It has its own numbers and not the code's
// constants, so that one slip can't change both.
part of strays

// Whether `cleaned` is the scan with a 0 for each stray, and no other change.
pub spec fn is_despiked(scan: Scan, cleaned: Scan) -> Bool {
  cleaned.header == scan.header
    and cleaned.rings.size == scan.rings.size
    and every i, ring in scan.rings { is_despiked_ring(ring, cleaned.rings[i]) }
}

spec fn is_despiked_ring(ring: Ring, cleaned: Ring) -> Bool {
  cleaned.polar_angle == ring.polar_angle
    and cleaned.start == ring.start
    and cleaned.readings.size == ring.readings.size
    and every at, reading in ring.readings {
      cleaned.readings[at] == if is_stray(ring.readings, at) { 0 } else { reading }
    }
}

spec fn is_stray(readings: [u32], at: Int) -> Bool {
  is_outlier(readings, at) and has_sound_echo(readings)
}

spec fn has_sound_echo(readings: [u32]) -> Bool {
  any at in 0..readings.size { readings[at] != 0 and not is_outlier(readings, at) }
}

spec fn is_outlier(readings: [u32], at: Int) -> Bool {
  if not (0 <= at < readings.size) or readings[at] == 0 { return false }
  others = other_echoes(readings, at)
  others.size >= 4 and is_far_from_middle(five_around(readings[at], others))
}

// The ring's other echoes, going once around from this one.
spec fn other_echoes(readings: [u32], at: Int) -> [u32] {
  if 0 <= at < readings.size { echoes_of(readings[at + 1..] + readings[..at]) } else { [] }
}

spec fn echoes_of(readings: [u32]) -> [u32] { readings.filter(reading => reading != 0) }

spec fn five_around(range: u32, others: [u32]) -> [u32] {
  if others.size < 4 { return [] }
  [others[others.size - 2], others[others.size - 1], range, others[0], others[1]]
}

spec fn is_far_from_middle(five: [u32]) -> Bool {
  five.size == 5 and any middle in five {
    is_middle(middle, five) and (2 * five[2] < middle or five[2] > 2 * middle)
  }
}

spec fn is_middle(middle: Int, five: [u32]) -> Bool {
  [a, b, c, d, e] = five else return false
  Int(a < middle) + Int(b < middle) + Int(c < middle) + Int(d < middle) + Int(e < middle) <= 2
    and Int(a > middle) + Int(b > middle) + Int(c > middle) + Int(d > middle) + Int(e > middle) <= 2
}

// Whether no echo is over twice another.
spec fn is_smooth(readings: [u32]) -> Bool {
  every near in readings {
    near == 0 or every far in readings { far <= 2 * near }
  }
}

spec fn echoes_in(scan: Scan) -> Int {
  scan.rings.sum(ring => ring.readings.count(reading => reading != 0))
}

proof fn window_has_neighbors(readings: [u32], at: Int) {
  require 0 <= at < readings.size, readings[at] != 0

  spec echoes = echoes_of(readings)
  spec seen = echoes_of(readings[..at]).size
  claim seen < echoes.size and echoes[seen] == readings[at]
  claim other_echoes(readings, at) == echoes[seen + 1..] + echoes[..seen]
}

// Any of the rings may be rotated, and the same echoes are strays. The two results are then
// rotations too, so `void.rotation_changes_nothing` applies to them.
pub proof fn rotation_changes_no_stray(scan: Scan, rotated: Scan, steps: [Int], a: Scan, b: Scan) {
  require rotated.header == scan.header
  require rotated.rings.size == scan.rings.size, steps.size == scan.rings.size
  require every i, ring in scan.rings { void.is_rotation(ring, rotated.rings[i], steps[i]) }
  require is_despiked(scan, a), is_despiked(rotated, b)

  claim b.header == a.header and b.rings.size == a.rings.size
  claim every i, ring in a.rings { void.is_rotation(ring, b.rings[i], steps[i]) }

  prove every i in 0..a.rings.size { void.is_rotation(a.rings[i], b.rings[i], steps[i]) } by {
    rings_stay_rotated(scan.rings[i], rotated.rings[i], steps[i], a.rings[i], b.rings[i])
  }
}

proof fn rings_stay_rotated(ring: Ring, rotated: Ring, steps: Int, a: Ring, b: Ring) {
  require void.is_rotation(ring, rotated, steps)
  require is_despiked_ring(ring, a), is_despiked_ring(rotated, b)
  claim void.is_rotation(a, b, steps)

  spec size = ring.readings.size
  prove every at in 0..size {
    is_outlier(rotated.readings, at) == is_outlier(ring.readings, moved(at, steps, size))
  }

  prove has_sound_echo(rotated.readings) == has_sound_echo(ring.readings)
  prove every at in 0..size { b.readings[at] == a.readings[moved(at, steps, size)] }
}

spec fn moved(at: Int, steps: Int, size: Int) -> Int {
  if at + steps < size { at + steps } else { at + steps - size }
}
