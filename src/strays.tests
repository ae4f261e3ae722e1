import ./logger { Sample, ring_at }
import ./void

fn cleaned(readings: [u32]) -> List<u32> { despiked(ring_at(900, readings)).readings }

fn is_kept(readings: [u32]) -> Bool { cleaned(readings) == readings }

test "a stray is under half of the middle value, or over twice it" {
  expect cleaned([3001, 3001, each(1, 1500, 6003, u32.max_value()), 3001, 3001])
    == [3001, 3001, 0, 3001, 3001]
  expect is_kept([3001, 3001, each(1501, 6002), 3001, 3001])
  expect is_kept([3000, 3000, 1500, 3000, 3000])
}

test "the longest ranges are judged like any others" {
  (longest, half) = (u32.max_value(), u32.max_value() / 2)
  expect is_kept([longest, longest, half + 1, longest, longest])
  expect cleaned([longest, longest, half, longest, longest])
    == [longest, longest, 0, longest, longest]
}

test "a stray is found wherever it is in its ring" {
  var dusty: List<u32> = [9, 9, 1, 0, 1, 9, 9, 9], clean: List<u32> = [9, 9, 0, 0, 0, 9, 9, 9]
  steps = each(0..8)
  dusty.rotate_left(steps)
  clean.rotate_left(steps)
  expect cleaned(dusty) == clean
}

test "a ring with fewer than five echoes keeps them all" {
  expect is_kept([9, 9, 1, 9]) and is_kept([9, 0, 9, 1, 0, 0, 9]) and is_kept([0, 0, 0, 0, 0, 0])
}

test "an echo is judged by the ranges in the file, other strays included" {
  expect cleaned([9, 9, 9, 1, 1, 9, 1, 9, 9, 9]) == [9, 9, 9, 0, 1, 0, 0, 9, 9, 9]
}

test "if all of a ring's echoes are strays, none of them counts as one" {
  // Each of these has three of the other kind among its four neighbors.
  expect is_kept([1, 0, 9, 9, 1, 1, 9, 9, 1])

  // Three in a row pass, and then the others count.
  expect cleaned([1, 0, 9, 9, 1, 1, 9, 9, 1, 1]) == [1, 0, 0, 0, 0, 0, 0, 0, 1, 1]
}

// A plain model that follows README.md. It walks each way from each echo.
fn modeled(readings: [u32]) -> List<u32> {
  if readings.count(reading => reading > 0) < 5 { return readings }
  kept = List.filled_by(readings.size, at => {
    var five: List<Int> = [readings[at]]
    for (step, wanted) in [(-1, 3), (1, 5)] {
      var other = at
      while five.size < wanted {
        other = (other + step).floor_mod(readings.size)
        if readings[other] > 0 { five.push(readings[other]) }
      }
    }

    middle = F64(five.sorted()[2])
    if middle / 2.0 <= F64(readings[at]) <= middle * 2.0 { readings[at] } else { 0 }
  })

  if kept.all(reading => reading == 0) { readings } else { kept }
}

test "every ring of six short ranges agrees with a plain model" {
  ranges: [u32; 5] = [0, 1, 2, 3, 7]
  for code in 0..ranges.size.pow(6) {
    readings = List.filled_by(6, i => ranges[code / ranges.size.pow(i) % ranges.size])
    expect cleaned(readings) == modeled(readings)
  }
}

test "a longer ring agrees with a plain model" (first: [u8; 12], rest: List<u8>) {
  readings = (first + rest).map(range => u32(range % 16))
  expect cleaned(readings) == modeled(readings)
}

test "any scan has its strays turned into 0s and counted, and nothing else" (sample: Sample) {
  scan = sample.to_scan()
  var changed = copy scan
  count = remove(edit changed)

  rings = scan.rings.map(ring => Ring { ..ring, readings: modeled(ring.readings) })
  expect changed == Scan { header: scan.header, rings }
  (before, after) =
    (scan.rings.flat_map(ring => ring.readings), rings.flat_map(ring => ring.readings))
  expect count == after.count(reading => reading == 0) - before.count(reading => reading == 0)
}

test "starting the rings at other angles changes no figure" (sample: Sample) {
  var scan = sample.to_scan()
  var aligned = Scan { header: scan.header, rings: scan.rings.map(ring => ring.aligned()) }
  expect remove(edit scan) == remove(edit aligned)
  expect void.measure(scan) == void.measure(aligned)
}
