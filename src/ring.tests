test "the format, worked by hand" {
  ring = Ring { polar_angle: 900, start: 1, readings: [1, 0x0403_0201] }
  bytes: List<u8> = [0x84, 3, 1, 0, 1, 0, 0, 0, 1, 2, 3, 4]
  expect encode(ring) == bytes
  expect decode(bytes) == ring
}

test "a ring survives a round trip" (ring: Ring) { expect decode(encode(ring)) == ring }

test "bytes that aren't a ring are refused" {
  expect decode([]) is none
  expect decode([0, 0, 0, 0]) is none                 // There are no readings.
  expect decode([0, 0, 0, 0, 1, 0, 0, 0, 1]) is none  // The second reading is incomplete.
  expect decode([0, 0, 1, 0, 1, 0, 0, 0]) is none     // It starts past its last step.
  expect decode([0x09, 7, 0, 0, 1, 0, 0, 0]) is none  // It's at 180.1 degrees.
  expect decode([0x08, 7, 0, 0, 1, 0, 0, 0]) is not none
}

test "aligning a ring puts the reading at the x axis first" {
  expect Ring { polar_angle: 5, start: 1, readings: [10, 20, 30] }.aligned()
    == Ring { polar_angle: 5, start: 0, readings: [30, 10, 20] }
}

fn filled(readings: [u32]) -> List<u32> {
  Ring { polar_angle: 900, start: 0, readings }.filled().readings
}

test "a gap is filled in proportion to the angle, and rounded down whichever way it slopes" {
  expect filled([10, 0, 0, 20, 0, 0]) == [10, 13, 16, 20, 16, 13]
}

test "a gap may go past the ring's end" {
  expect filled([0, 0, 500, 7, 100, 0]) == [300, 400, 500, 7, 100, 200]
}

test "in a ring with one echo, every reading takes that range" {
  range = each(1, u32.max_value())
  var readings = List.filled(each(3, 65_535), u32(0))
  readings[each(0..3)] = range
  expect filled(readings).all(reading => reading == range)
}
