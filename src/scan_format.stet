// The format that README.md gives, for claims. It has its own numbers and not the decoder's
// constants, so that one slip can't change both.
part of scan

// Whether the file's last two numbers are its length and how many rings were read, and those rings
// account for every byte between the header and the trailer.
pub spec fn trailer_agrees(bytes: [u8], scan: Scan) -> Bool {
  bytes.size == 44 + scan.rings.size * (4 + 4 * scan.header.readings_per_ring) + 12
    and little_endian(bytes[bytes.size - 8..bytes.size - 4]) == bytes.size
    and little_endian(bytes[bytes.size - 4..]) == scan.rings.size
}

pub spec fn has_trailer(bytes: [u8]) -> Bool {
  bytes.size >= 12 and bytes[bytes.size - 12..bytes.size - 8] == "CEND".bytes
}

// Whether the file is a scan, by the table in README.md.
pub spec fn is_well_formed(bytes: [u8]) -> Bool {
  if bytes.size < 44 + 12 { return false }
  ring_size = 4 + 4 * little_endian(bytes[6..8])
  ring_count = little_endian(bytes[bytes.size - 4..])
  rings = bytes[44..bytes.size - 12]

  has_trailer(bytes)
    and little_endian(bytes[bytes.size - 8..bytes.size - 4]) == bytes.size
    and is_header(bytes[..44])
    and are_rings(rings, ring_size, -1)
    and ring_count == rings.size / ring_size
    and ring_count >= 2
    and rings_with_echo(rings, ring_size) >= 2
}

spec fn is_header(bytes: [u8]) -> Bool {
  bytes.size == 44
    and bytes[..4] == "CAVS".bytes
    and little_endian(bytes[4..6]) == 1
    and little_endian(bytes[6..8]) >= 3
    and every at in [8, 16, 24] { signed_64(bytes[at..at + 8]).abs() <= 1_000_000_000_000 }
}

// Whether the bytes are whole rings, each with a larger polar angle than the one above it.
spec fn are_rings(bytes: [u8], ring_size: Int, angle_above: Int) -> Bool {
  decreases bytes.size

  if bytes.size == 0 { return true }
  if ring_size < 4 or bytes.size < ring_size { return false }
  angle = little_endian(bytes[..2])
  ring.is_well_formed(bytes[..ring_size])
    and angle > angle_above
    and are_rings(bytes[ring_size..], ring_size, angle)
}

spec fn rings_with_echo(bytes: [u8], ring_size: Int) -> Int {
  decreases bytes.size

  if ring_size < 4 or bytes.size < ring_size { return 0 }
  below = rings_with_echo(bytes[ring_size..], ring_size)
  if ring.holds_echo(bytes[..ring_size]) { below + 1 } else { below }
}

spec fn last_angle(rings: [Ring]) -> Int {
  if rings.last() is some(lowest) { Int(lowest.polar_angle) } else { -1 }
}

// Whether every value in the scan is the one at its place in the file.
pub spec fn is_read_from(bytes: [u8], scan: Scan) -> Bool {
  bytes.size >= 44 + 12
    and is_header_of(bytes[..44], scan.header)
    and are_rings_of(bytes[44..bytes.size - 12], scan.rings)
}

spec fn is_header_of(bytes: [u8], header: Header) -> Bool {
  bytes.size == 44
    and header.readings_per_ring == little_endian(bytes[6..8])
    and header.position.east == signed_64(bytes[8..16])
    and header.position.north == signed_64(bytes[16..24])
    and header.position.elevation == signed_64(bytes[24..32])
    and header.tilt.yaw == signed_32(bytes[32..36])
    and header.tilt.pitch == signed_32(bytes[36..40])
    and header.tilt.roll == signed_32(bytes[40..44])
}

// Whether the bytes are these rings, one after another, and nothing else.
spec fn are_rings_of(bytes: [u8], rings: [Ring]) -> Bool {
  final = rings.last() else return bytes.size == 0
  at = bytes.size - (4 + 4 * final.readings.size)
  at >= 0
    and ring.is_read_from(bytes[at..], final)
    and are_rings_of(bytes[..at], rings[..rings.size - 1])
}

spec fn signed_32(bytes: [u8]) -> Int {
  number = little_endian(bytes)
  if number < 1 << 31 { number } else { number - (1 << 32) }
}

spec fn signed_64(bytes: [u8]) -> Int {
  number = little_endian(bytes)
  if number < 1 << 63 { number } else { number - (1 << 64) }
}

// So the intake can reject a larger file without reading it.
pub proof fn no_scan_is_too_large(bytes: [u8]) {
  claim if is_well_formed(bytes) { bytes.size <= max_file_size }

  if is_well_formed(bytes) {
    angles_limit_size(bytes[44..bytes.size - 12], 4 + 4 * little_endian(bytes[6..8]), -1)
  }
}

proof fn angles_limit_size(bytes: [u8], ring_size: Int, angle_above: Int) {
  require are_rings(bytes, ring_size, angle_above), angle_above <= 1800, ring_size <= 262_144
  claim bytes.size <= (1800 - angle_above) * 262_144
  decreases bytes.size

  if bytes.size > 0 {
    angles_limit_size(bytes[ring_size..], ring_size, little_endian(bytes[..2]))
  }
}
