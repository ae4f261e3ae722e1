// Finds the echoes that came from dust or a glint and not from rock. README.md gives the rule.
import ./ring { Ring, no_echo }
import ./scan { Scan }
import ./void

part strays_rule

// An echo is compared with this many others on each side.
const reach = 2
const window_size = 2 * reach + 1

// Turns each stray into a reading with no echo, and returns how many there were.
pub fn remove(edit scan: Scan) -> Int {
  claim is_despiked(old scan, scan)
  claim result == echoes_in(old scan) - echoes_in(scan)

  before = echo_count(scan)

  // allow(slow-guard): It runs once for a scan, and stops at each ring's first echo.
  scan = Scan { header: scan.header, rings: scan.rings.map(despiked) }
  before - echo_count(scan)
}

fn echo_count(scan: Scan) -> Int {
  scan.rings.sum(ring => ring.readings.count(reading => reading != no_echo))
}

fn despiked(ring: Ring) -> Ring {
  claim is_despiked_ring(ring, result)

  // No ring is lost, and a wall with no sharp change of range is left whole.
  claim result.has_echo() == ring.has_echo()
  claim if is_smooth(ring.readings) { result == ring }

  echoes = ring.readings.filter(reading => reading != no_echo)
  if echoes.size < window_size { return ring }

  // A ring is a circle, so where it starts mustn't matter.
  wrapped = echoes[echoes.size - reach..] + echoes + echoes[..reach]
  var readings = copy ring.readings, seen = 0
  for at, reading in ring.readings {
    invariant seen == echoes_of(ring.readings[..at]).size
    invariant readings.size == ring.readings.size
    invariant every i, kept in readings {
      kept == if i < at and is_outlier(ring.readings, i) { 0 } else { ring.readings[i] }
    }

    if reading == no_echo { continue }
    proof window_has_neighbors(ring.readings, at)
    if is_far(reading, middle_of(wrapped[seen..seen + window_size])) { readings[at] = no_echo }
    seen += 1
  }

  cleaned = Ring { ..ring, readings }
  if cleaned.has_echo() { cleaned } else { ring }
}

fn is_far(range: u32, middle: u32) -> Bool { 2 * Int(range) < middle or range > 2 * Int(middle) }

// Sorting would be too slow for the largest scan.
fn middle_of(window: [u32]) -> u32 {
  proved require window.size == window_size
  claim is_middle(result, window)

  [a, b, c, d, e] = window else panic("a window has five echoes")

  // Neither the least nor the greatest of four can be the middle of five. These are the other two.
  (first, second) = (max(min(a, b), min(c, d)), min(max(a, b), max(c, d)))
  max(min(first, second), min(max(first, second), e))
}
