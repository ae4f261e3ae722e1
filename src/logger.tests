// Plays the scanner's logger, for the other tests.
import ./ring { Ring }
import ./scan { Header, Position, Scan, Tilt }

pub const level = Tilt { yaw: 0, pitch: 0, roll: 0 }
pub const origin = Position { east: 0, north: 0, elevation: 0 }

// Returns the file that the logger would write.
pub fn file_of(header: Header, rings: [Ring]) -> List<u8> {
  var bytes = copy "CAVS".bytes
  bytes.put_le16(1)
  bytes.put_le16(header.readings_per_ring)
  Position { east, north, elevation } = header.position
  for coordinate in [east, north, elevation] { bytes.put_le64(u64.wrap(coordinate)) }
  Tilt { yaw, pitch, roll } = header.tilt
  for angle in [yaw, pitch, roll] { bytes.put_le32(u32.wrap(angle)) }
  for each in rings { bytes.extend(ring.encode(each)) }

  length = bytes.size + 12
  bytes.extend("CEND")
  bytes.put_le32(u32(length))
  bytes.put_le32(u32(rings.size))
  bytes
}

pub fn file_of_scan(scan: Scan) -> List<u8> { file_of(scan.header, scan.rings) }

// A regular octahedron around the origin, whose volume is 4/3 of the radius cubed.
pub fn octahedron(radius_mm: u32) -> Scan {
  polar_angles: List<ring.PolarAngle> = [0, 900, 1800]
  Scan {
    header: Header { readings_per_ring: 4, position: origin, tilt: level },
    rings: polar_angles.map(polar_angle => {
      Ring { polar_angle, start: 0, readings: List.filled(4, radius_mm) }
    }),
  }
}

pub fn octahedron_file(radius_mm: u32) -> List<u8> { file_of_scan(octahedron(radius_mm)) }

// A ring that starts at the scanner's x axis.
pub fn ring_at(polar_angle: ring.PolarAngle, readings: [u32]) -> Ring {
  Ring { polar_angle, start: 0, readings }
}

// The octahedron of 3 m, with this ring in place of any that's at its polar angle.
pub fn octahedron_with(changed: Ring) -> Scan {
  Scan { header, rings } = octahedron(3000)
  others = rings.filter(each => each.polar_angle != changed.polar_angle)
  Scan { header, rings: (others + [changed]).sorted_by(each => each.polar_angle) }
}

// The file of that octahedron, with an echo in its middle ring alone.
pub fn echoless_file() -> List<u8> {
  Scan { header, rings } = octahedron(3000)
  file_of(header, [ring_at(0, [0; 4]), rings[1], ring_at(1800, [0; 4])])
}

// The file of that octahedron, with a trailer that says it has four rings.
pub fn miscounted_file() -> List<u8> {
  var contents = octahedron_file(3000)
  contents[contents.size - 4] += 1
  contents
}

// The scan with any range that `changed` gives, by the ring's polar angle and the reading's step.
pub fn with_ranges(scan: Scan, changed: fn(Int, Int) -> u32?) -> Scan {
  rings = scan.rings.map(ring => {
    readings = List.filled_by(ring.readings.size, step => {
      changed(ring.polar_angle, step) else ring.readings[step]
    })

    Ring { ..ring, readings }
  })

  Scan { header: scan.header, rings }
}

type SampleSize = u16 where 3 <= it <= 9
type RingIndex = Int where 0 <= it < 5
type Step = Int where 0 <= it < 9

// Where the laser gets no echo.
type Loss = reading(RingIndex, Step) | from_step(RingIndex, Step) | whole_ring(RingIndex)

// Generated values from which `to_scan` can make any small scan.
pub data Sample {
  readings_per_ring: SampleSize,
  position: Position,
  tilt: Tilt,
  polar_angles: [ring.PolarAngle; 5],
  starts: [u8; 5],
  readings: [[u32; 9]; 5],
  losses: [Loss?; 4],
}

pub fn Sample.header(self) -> Header {
  Header { readings_per_ring: @readings_per_ring, position: @position, tilt: @tilt }
}

// Any number of these may have no echo.
pub fn Sample.rings(self) -> List<Ring> {
  var polar_angles = @polar_angles.sorted()
  polar_angles.dedup()
  if polar_angles.size == 1 { polar_angles = [450, 1350] }

  var readings = @readings
  for loss in @losses {
    match loss else continue {
      :reading(index, step) => readings[index][step] = 0
      :from_step(index, step) => readings[index][step..].fill(0)
      :whole_ring(index) => readings[index].fill(0)
    }
  }

  count = @readings_per_ring
  List.filled_by(polar_angles.size, i => Ring {
    polar_angle: polar_angles[i],
    start: u16(@starts[i]) % count,
    readings: copy readings[i][..count],
  })
}

pub fn count_with_echo(rings: [Ring]) -> Int {
  rings.count(each => each.readings.any(reading => reading > 0))
}

// A scan needs two rings with an echo, so one that's short of that is given them.
pub fn Sample.to_scan(self) -> Scan {
  var rings = @rings()
  if count_with_echo(rings) < 2 {
    for i in 0..2 { rings[i].readings[0] = 1000 }
  }

  Scan { header: @header(), rings }
}
