// Decodes a scan file: a header, the rings, and a trailer. README.md gives the layout.

must not panic

import ./ring { Ring }

part scan_format

pub const header_size = 44
pub const trailer_size = 12
const header_mark = "CAVS"
const trailer_mark = "CEND"
const version = 1

// Fewer than these can't enclose a void.
const min_readings = 3
const min_rings = 2

// No valid file is larger, since each ring has a polar angle of its own.
pub const max_file_size =
  header_size + (ring.straight_down + 1) * ring.encoded_size(u16.max_value()) + trailer_size

// In millimeters. The range is far wider than any map grid, and floats are still precise in it.
pub type Coordinate = Int where -1_000_000_000_000 <= it <= 1_000_000_000_000
pub data Position { east: Coordinate, north: Coordinate, elevation: Coordinate }

// In thousandths of a degree.
pub data Tilt { yaw: i32, pitch: i32, roll: i32 }

pub data Header { readings_per_ring: u16, position: Position, tilt: Tilt }
  where readings_per_ring >= min_readings

// The rings go from the top down.
pub data Scan { header: Header, rings: List<Ring> }
  where rings.count(ring => ring.has_echo()) >= min_rings,
    every ring in rings { ring.readings.size == header.readings_per_ring }

data Trailer { length: u32, ring_count: u32 }

// Why a file isn't a scan. Rings are numbered from 1.
pub type Defect =
  | no_trailer
  | wrong_length(stated: u32, actual: Size)
  | wrong_ring_count(stated: u32, actual: Size)
  | no_header
  | unknown_version(u16)
  | too_few_readings
  | position_out_of_range
  | partial_ring
  | too_few_rings
  | too_few_echoes
  | bad_ring(number: Size)
  | ring_out_of_order(number: Size)
  | too_large

pub Defect is Shown {
  fn text(self) -> LogLine {
    match self {
      :no_trailer => "it doesn't end with a trailer"
      :wrong_length(stated, actual) => "the trailer says {stated} bytes, but there are {actual}"
      :wrong_ring_count(stated, actual) => "the trailer says {stated} rings, but there are {actual}"
      :no_header => "it doesn't start with a header"
      :unknown_version(number) => "version {number} of the format isn't supported"
      :too_few_readings => "its rings have fewer than {min_readings} readings"
      :position_out_of_range => "the scanner's position is out of range"
      :partial_ring => "the last ring is incomplete"
      :too_few_rings => "it has fewer than {min_rings} rings"
      :too_few_echoes => "fewer than {min_rings} of its rings have an echo"
      :bad_ring(number) => "ring {number} has an impossible polar angle or start"
      :ring_out_of_order(number) => "ring {number} isn't below the one before it"
      :too_large => "it's larger than any scan"
    }
  }
}

pub fn decode(bytes: [u8]) -> Scan fails Defect {
  claim succeeds == is_well_formed(bytes)
  claim if succeeds {
    trailer_agrees(bytes, result) and is_read_from(bytes, result)
  }

  // The intake waits for more after this defect, and after no other.
  claim (fails :no_trailer) == not has_trailer(bytes)

  trailer = decode_trailer(bytes)
  if trailer.length != bytes.size { fail :wrong_length(trailer.length, bytes.size) }

  body = bytes[..bytes.size - trailer_size]
  header = decode_header(body)
  rings = decode_rings(body[header_size..], header.readings_per_ring)
  spec ring_size = ring.encoded_size(header.readings_per_ring)
  proof division_is_unique(body.size - header_size, ring_size, rings.size, 0)
  if trailer.ring_count != rings.size { fail :wrong_ring_count(trailer.ring_count, rings.size) }
  if rings.size < min_rings { fail :too_few_rings }
  if rings.count(each => each.has_echo()) < min_rings { fail :too_few_echoes }
  Scan { header, rings }
}

fn decode_trailer(bytes: [u8]) -> Trailer fails Defect {
  if bytes.size < trailer_size { fail :no_trailer }
  trailer = bytes[bytes.size - trailer_size..]
  if not trailer.starts_with(trailer_mark) { fail :no_trailer }
  Trailer { length: trailer.load_le32(4), ring_count: trailer.load_le32(8) }
}

fn decode_header(bytes: [u8]) -> Header fails Defect {
  claim succeeds == (bytes.size >= header_size and is_header(bytes[..header_size]))
  claim if succeeds { is_header_of(bytes[..header_size], result) }
  claim never fails :no_trailer

  if bytes.size < header_size or not bytes.starts_with(header_mark) { fail :no_header }
  if bytes.load_le16(4) != version { fail :unknown_version(bytes.load_le16(4)) }
  readings_per_ring = bytes.load_le16(6)
  if readings_per_ring < min_readings { fail :too_few_readings }

  position = Position {
    east: coordinate(bytes.load_le64(8)),
    north: coordinate(bytes.load_le64(16)),
    elevation: coordinate(bytes.load_le64(24)),
  }

  tilt = Tilt {
    yaw: i32.wrap(bytes.load_le32(32)),
    pitch: i32.wrap(bytes.load_le32(36)),
    roll: i32.wrap(bytes.load_le32(40)),
  }

  Header { readings_per_ring, position, tilt }
}

fn coordinate(twos_complement: u64) -> Coordinate fails Defect {
  Coordinate.of(Int.wrap(twos_complement)) else fail :position_out_of_range
}

fn decode_rings(bytes: [u8], readings_per_ring: u16) -> List<Ring> fails Defect {
  claim if succeeds {
    bytes.size == result.size * ring.encoded_size(readings_per_ring)
  }

  claim if succeeds {
    every each in result { each.readings.size == readings_per_ring }
  }

  claim succeeds == are_rings(bytes, ring.encoded_size(readings_per_ring), -1)
  claim if succeeds { are_rings_of(bytes, result) }
  claim if succeeds {
    result.count(each => each.has_echo())
      == rings_with_echo(bytes, ring.encoded_size(readings_per_ring))
  }

  claim never fails :no_trailer

  ring_size = ring.encoded_size(readings_per_ring)
  var rings = List<Ring>(), rest = bytes
  while not rest.is_empty() {
    // The rings so far are the bytes before `rest`, and only `rest` can still be at fault.
    invariant rest.size <= bytes.size and rest == bytes[bytes.size - rest.size..]
    invariant are_rings_of(bytes[..bytes.size - rest.size], rings)  // This gives their values.
    invariant are_rings(bytes, ring_size, -1) == are_rings(rest, ring_size, last_angle(rings))
    invariant rings_with_echo(bytes, ring_size)
      == rings.count(each => each.has_echo()) + rings_with_echo(rest, ring_size)

    if rest.size < ring_size { fail :partial_ring }
    number = rings.size + 1
    next = ring.decode(rest[..ring_size]) else fail :bad_ring(number)
    if rings.last() is some(above) and next.polar_angle <= above.polar_angle {
      fail :ring_out_of_order(number)
    }

    rings.push(next)
    rest = rest[ring_size..]
  }

  rings
}
