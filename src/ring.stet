// One turn of the scanner's head, and its bytes. README.md gives the layout.

must not panic

part ring_gaps

// The angle from the scanner's upward axis, in tenths of a degree.
pub const straight_down = 1800
pub type PolarAngle = u16 where it <= straight_down

// What the logger writes in place of a distance when the laser gets no echo.
pub const no_echo = 0

// The readings are distances in millimeters, at evenly spaced azimuths around a full turn. The
// first was taken `start` of those steps from the scanner's x axis.
pub data Ring { polar_angle: PolarAngle, start: u16, readings: List<u32> }
  where start < readings.size

const head_size = 4
const reading_size = 4

pub fn encoded_size(reading_count: u16) -> Size { head_size + reading_size * Int(reading_count) }

// Returns none unless the bytes are exactly one ring.
pub fn decode(bytes: [u8]) -> Ring? {
  claim (result is not none) == is_well_formed(bytes)
  claim if result is some(ring) { encode(ring) == bytes }
  claim if result is some(ring) { is_read_from(bytes, ring) }
  claim if result is some(ring) { ring.has_echo() == holds_echo(bytes) }

  if bytes.size < head_size or bytes.size % reading_size != 0 { return none }
  polar_angle = try PolarAngle.of(bytes.load_le16(0))
  start = bytes.load_le16(2)
  readings = bytes[head_size..].load_le32s(reading => reading)
  if start >= readings.size { return none }
  Ring { polar_angle, start, readings }
}

pub spec fn is_well_formed(bytes: [u8]) -> Bool {
  bytes.size >= 4
    and bytes.size % 4 == 0
    and little_endian(bytes[..2]) <= 1800
    and little_endian(bytes[2..4]) < bytes.size / 4 - 1
}

// Whether any of the readings in a ring's bytes isn't 0.
pub spec fn holds_echo(bytes: [u8]) -> Bool {
  any i in 0..bytes.size / 4 - 1 { little_endian(bytes[4 + 4 * i..8 + 4 * i]) != 0 }
}

// A round trip would still hold if both directions had the same mistake, and this wouldn't.
pub spec fn is_read_from(bytes: [u8], ring: Ring) -> Bool {
  bytes.size == 4 + 4 * ring.readings.size
    and ring.polar_angle == little_endian(bytes[..2])
    and ring.start == little_endian(bytes[2..4])
    and every i, reading in ring.readings { reading == little_endian(bytes[4 + 4 * i..8 + 4 * i]) }
}

pub fn encode(ring: Ring) -> List<u8> {
  var bytes = List<u8>()
  bytes.put_le16(ring.polar_angle)
  bytes.put_le16(ring.start)
  bytes.put_le32s(ring.readings, reading => reading)
  bytes
}

// Returns the same ring, starting at the scanner's x axis.
pub fn Ring.aligned(self) -> Ring {
  claim result.polar_angle == @polar_angle and result.start == 0
  claim result.readings
    == @readings[@readings.size - @start..] + @readings[..@readings.size - @start]

  var readings = copy @readings
  readings.rotate_left(readings.size - @start)
  Ring { polar_angle: @polar_angle, start: 0, readings }
}

pub fn Ring.has_echo(self) -> Bool { @readings.any(reading => reading != no_echo) }

// A reading that isn't `no_echo`. Its position may be up to a turn before or after the ring's own.
data Echo { at: Int, range: u32 }

// Returns the ring with a range for each reading that has no echo, from the nearest echo on each
// side.
pub fn Ring.filled(self) -> Ring {
  proved require @has_echo(), @readings.size <= u16.max_value()
  claim result.polar_angle == @polar_angle and result.start == @start
  claim result.readings.size == @readings.size and not result.readings.has(0)
  claim every at, range in result.readings { is_range_at(@readings, at, range) }

  var before = last_echo(@readings), after = next_echo(@readings, 0)
  var readings = List<u32>()
  for at, reading in @readings {
    invariant readings.size == at and not readings.has(0)
    invariant every i, done in readings { is_range_at(@readings, i, done) }
    invariant is_gap(@readings, before.at, after.at) and before.at < at <= after.at
    invariant -@readings.size <= before.at and after.at < 2 * @readings.size
    invariant before.range == around(@readings, before.at)
    invariant after.range == around(@readings, after.at)

    if at == after.at {
      (before, after) = (after, next_echo(@readings, at + 1))
      readings.push(reading)
    } else {
      range = interpolate(before, after, at)
      proof gap_gives_range(@readings, before.at, after.at, at, range)
      readings.push(range)
    }
  }

  Ring { ..self, readings }
}

// Returns the ring's last echo, as it was a turn earlier.
fn last_echo(readings: [u32]) -> Echo {
  proved require readings.any(reading => reading != no_echo)

  at = readings.find_last_where(reading => reading != no_echo) else panic("there's an echo")
  Echo { at: at - readings.size, range: readings[at] }
}

// Returns the first echo from this position on, going past the ring's end if need be.
fn next_echo(readings: [u32], from: Size) -> Echo {
  proved require readings.any(reading => reading != no_echo), from <= readings.size

  if readings[from..].find_where(reading => reading != no_echo) is some(steps) {
    return Echo { at: from + steps, range: readings[from + steps] }
  }

  at = readings.find_where(reading => reading != no_echo) else panic("there's an echo")
  Echo { at: at + readings.size, range: readings[at] }
}

fn interpolate(before: Echo, after: Echo, at: Int) -> u32 {
  proved require -65_535 <= before.at < at < after.at <= 2 * 65_535
  claim min(before.range, after.range) <= result <= max(before.range, after.range)
  claim result == in_proportion(before.range, after.range, at - before.at, after.at - before.at)

  weighted = Int(before.range) * (after.at - at) + Int(after.range) * (at - before.at)
  u32(weighted / (after.at - before.at))
}
