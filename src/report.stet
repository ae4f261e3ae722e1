// The report, a CSV file with a line for each scan.
import codec
import csv
import io
import printf
import sha256
import ./void { Void }

pub const heading = "file,volume_m3,"
  + "min_east_m,min_north_m,min_elevation_m,max_east_m,max_north_m,max_elevation_m,sha256\n"

// Returns a scan's line, with its newline. The hash tells apart scans that have the same name. The
// line has no time in it, so that a scan that's measured again after a crash gets the same one.
pub fn line_for(name: Str, contents: [u8], void: Void) -> Text {
  (low, high) = (void.bounds.low, void.bounds.high)
  numbers = [void.volume, low.x, low.y, low.z, high.x, high.y, high.z].map(three_places)
  "{name_cell(name)},{numbers.join(",")},{codec.hex(sha256.sha256(contents))}\n"
}

// Only the name goes through the writer, which would put quotes around negative coordinates.
fn name_cell(name: Str) -> Text {
  var writer = csv.Writer.for_people(',', line_ending: :lf)
  writer.write_row([printf.replace_control_chars(name)])
  writer.take_text().trim_suffix("\n")
}

fn three_places(number: F64) -> Text {
  text = number.to_fixed(3)
  if text == "-0.000" { "0.000" } else { text }
}

pub fn create_if_missing(path: Path) { io.update(path, report => copy (report else heading.bytes)) }

// The line is on the disk when this returns. The file is replaced and not written in place, since
// a power failure could then leave part of a line, and part of a volume looks like a whole one.
pub fn append(path: Path, line: Str) {
  claim if succeeds { io.update returned _ }

  io.update(path, report => with_line(report else [], line))
}

fn with_line(report: [u8], line: Str) -> List<u8> {
  claim result.starts_with(report)
  claim has_line(result, line)
  claim if has_line(report, line) { result == report }

  if has_line(report, line) { return copy report }
  var longer = copy if report.is_empty() { heading.bytes } else { report }

  // Someone may have edited the report, and left its last line open.
  if not longer.ends_with("\n") { longer.push('\n') }
  longer.extend(line)
  longer
}

fn has_line(report: [u8], line: Str) -> Bool { report.contains(concat(["\n", line])) }
