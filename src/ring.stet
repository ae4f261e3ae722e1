// One turn of the scanner's head, and its bytes. README.md gives the layout.

must not panic

// The angle from the scanner's upward axis, in tenths of a degree.
pub const straight_down = 1800
pub type PolarAngle = u16 where it <= straight_down

// What the logger writes in place of a distance when the laser gets no echo.
pub const no_echo = 0

// The readings are distances in millimeters, at evenly spaced azimuths around a full turn. The
// first was taken `start` of those steps from the scanner's x axis.
pub data Ring { polar_angle: PolarAngle, start: u16, readings: List<u32> }
  where start < readings.size

const head_size = 4
const reading_size = 4

pub fn encoded_size(reading_count: u16) -> Size { head_size + reading_size * Int(reading_count) }

// Returns none unless the bytes are exactly one ring.
pub fn decode(bytes: [u8]) -> Ring? {
  claim (result is not none) == is_well_formed(bytes)
  claim if result is some(ring) { encode(ring) == bytes }
  claim if result is some(ring) { is_read_from(bytes, ring) }
  claim if result is some(ring) { ring.has_echo() == holds_echo(bytes) }

  if bytes.size < head_size or bytes.size % reading_size != 0 { return none }
  polar_angle = try PolarAngle.of(bytes.load_le16(0))
  start = bytes.load_le16(2)
  readings = bytes[head_size..].load_le32s(reading => reading)
  if start >= readings.size { return none }
  Ring { polar_angle, start, readings }
}

pub spec fn is_well_formed(bytes: [u8]) -> Bool {
  bytes.size >= 4
    and bytes.size % 4 == 0
    and little_endian(bytes[..2]) <= 1800
    and little_endian(bytes[2..4]) < bytes.size / 4 - 1
}

// Whether any of the readings in a ring's bytes isn't 0.
pub spec fn holds_echo(bytes: [u8]) -> Bool {
  any i in 0..bytes.size / 4 - 1 { little_endian(bytes[4 + 4 * i..8 + 4 * i]) != 0 }
}

// A round trip would still hold if both directions had the same mistake, and this wouldn't.
pub spec fn is_read_from(bytes: [u8], ring: Ring) -> Bool {
  bytes.size == 4 + 4 * ring.readings.size
    and ring.polar_angle == little_endian(bytes[..2])
    and ring.start == little_endian(bytes[2..4])
    and every i, reading in ring.readings { reading == little_endian(bytes[4 + 4 * i..8 + 4 * i]) }
}

pub fn encode(ring: Ring) -> List<u8> {
  var bytes = List<u8>()
  bytes.put_le16(ring.polar_angle)
  bytes.put_le16(ring.start)
  bytes.put_le32s(ring.readings, reading => reading)
  bytes
}

// Returns the same ring, starting at the scanner's x axis.
pub fn Ring.aligned(self) -> Ring {
  claim result.polar_angle == @polar_angle and result.start == 0
  claim result.readings
    == @readings[@readings.size - @start..] + @readings[..@readings.size - @start]

  var readings = copy @readings
  readings.rotate_left(readings.size - @start)
  Ring { polar_angle: @polar_angle, start: 0, readings }
}

pub fn Ring.has_echo(self) -> Bool { @readings.any(reading => reading != no_echo) }
