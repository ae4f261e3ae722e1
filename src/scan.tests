import ./logger { Sample, count_with_echo, file_of, octahedron, octahedron_file, ring_at }

// This has 116 bytes: the header, three rings of 20 bytes, and the trailer at 104.
fn valid_file() -> List<u8> { octahedron_file(1000) }

fn patched(at: Size, patch: [u8]) -> List<u8> {
  var bytes = valid_file()
  bytes[at..at + patch.size].copy_from(patch)
  bytes
}

test "a scan reads back as the logger wrote it" (sample: Sample) {
  scan = sample.to_scan()
  expect decode(logger.file_of_scan(scan)) == scan
}

test "a file is a scan just if two of its rings have an echo" (sample: Sample) {
  rings = sample.rings()
  read_back: List<Ring>? = decode(file_of(sample.header(), rings)).rings catch _ { none }
  expect read_back == if count_with_echo(rings) >= 2 { rings } else { none }
}

test "a trailer with any other length is refused" (length: u32) {
  if length == 116 { return }
  expect decode(patched(108, length.le_bytes())) fails :wrong_length(length, 116)
}

test "a trailer with any other ring count is refused" (count: u32) {
  if count == 3 { return }
  expect decode(patched(112, count.le_bytes())) fails :wrong_ring_count(count, 3)
}

test "a file that has lost a ring is refused, even if its length is mended" {
  var bytes = valid_file()
  bytes.remove_range(64, 84)
  expect decode(bytes) fails :wrong_length(116, 96)
  bytes[88] = 96
  expect decode(bytes) fails :wrong_ring_count(3, 2)
}

test "a file that's cut short anywhere has no trailer" {
  expect decode(valid_file()[..each(0..116)]) fails :no_trailer
}

test "a damaged header is refused" {
  expect decode(patched(0, "X")) fails :no_header
  expect decode(concat(["CEND", u32(12).le_bytes(), u32(0).le_bytes()])) fails :no_header
  expect decode(patched(4, [2])) fails :unknown_version(2)
  expect decode(patched(6, [2])) fails :too_few_readings
  expect decode(patched(6, [5])) fails :partial_ring
  expect decode(patched(each(15, 23, 31), [0x80])) fails :position_out_of_range
}

test "damaged rings are refused" {
  expect decode(patched(64, u16(1801).le_bytes())) fails :bad_ring(2)
  expect decode(patched(66, [4])) fails :bad_ring(2)
  expect decode(patched(84, u16(each(899, 900)).le_bytes())) fails :ring_out_of_order(3)

  Scan { header, rings } = octahedron(1000)
  expect decode(file_of(header, rings[..each(0, 1)])) fails :too_few_rings
}

test "a scan with an echo in fewer than two rings is refused" {
  expect decode(logger.echoless_file()) fails :too_few_echoes
  expect decode(file_of(octahedron(1).header, [
    ring_at(0, [0; 4]),
    ring_at(900, [0; 4]),
  ])) fails :too_few_echoes
}

expect max_file_size == 472_121_400
