// The report, a CSV file with a line for each scan, and the overbreak report, which has one for
// each scan and plan that were compared.
import codec
import csv
import io
import printf
import sha256
import ./overbreak { Fit }
import ./void { Void }

part report_lemmas

const unseen_column = "unseen_percent"
const hash_size = 64

pub const heading = "file,volume_m3,"
  + "min_east_m,min_north_m,min_elevation_m,max_east_m,max_north_m,max_elevation_m,"
  + "sha256,{unseen_column}\n"

pub const overbreak_heading = "file,plan,planned_m3,volume_m3,overbreak_m3,underbreak_m3,"
  + "overbreak_percent,underbreak_percent,unseen_percent,sha256,plan_sha256\n"

pub table Kind | first_line: Str   | title: LogLine {
  volumes      | heading           | "the report"
  overbreak    | overbreak_heading | "the overbreak report"
}

// A scan's line, without its newline. The scan is known by its hash alone, since its file may be
// renamed while it's taken in, and a spreadsheet that saves the report rewrites the other cells.
// `short_text` stops at the hash. In the overbreak report, a line is known by its plan's hash too,
// and has no shorter form.
pub type Line { hash: Text, plan_hash: Text? = none, text: Row, short_text: Row }
  claim is_about(@text, @hash, @plan_hash) and is_about(@short_text, @hash, @plan_hash)

fn Line.kind(self) -> Kind {
  if @plan_hash is none { :volumes } else { :overbreak }
}

type Row = Text where not it.has('\n'), not it.has('\r')

pub fn line_for(name: Str, contents: [u8], void: Void) -> Line {
  claim result.hash == codec.hex(sha256.sha256(contents)) and result.plan_hash is none

  // These are the heading's columns.
  claim result.short_text
    == name_cell(name)
      + ",{three_places(void.volume)}"
      + ",{three_places(void.bounds.low.x)}"
      + ",{three_places(void.bounds.low.y)}"
      + ",{three_places(void.bounds.low.z)}"
      + ",{three_places(void.bounds.high.x)}"
      + ",{three_places(void.bounds.high.y)}"
      + ",{three_places(void.bounds.high.z)}"
      + ",{result.hash}"

  claim result.text == result.short_text + ",{void.unseen_percent.to_fixed(1)}"

  (low, high) = (void.bounds.low, void.bounds.high)
  numbers = [void.volume, low.x, low.y, low.z, high.x, high.y, high.z].map(three_places)
  hash = codec.hex(sha256.sha256(contents))
  short_text = "{name_cell(name)},{numbers.join(",")},{hash}"
  Line { hash, text: "{short_text},{void.unseen_percent.to_fixed(1)}", short_text }
}

pub fn overbreak_line_for(name: Str, contents: [u8], void: Void, fit: Fit) -> Line {
  claim result.hash == codec.hex(sha256.sha256(contents)) and result.plan_hash == fit.hash
  claim result.short_text == result.text
  claim result.text
    == name_cell(name)
      + ",{name_cell(fit.name)}"
      + ",{three_places(fit.planned)}"
      + ",{three_places(fit.volume)}"
      + ",{three_places(fit.overbreak)}"
      + ",{three_places(fit.underbreak)}"
      + ",{(fit.overbreak / fit.planned * 100.0).to_fixed(1)}"
      + ",{(fit.underbreak / fit.planned * 100.0).to_fixed(1)}"
      + ",{void.unseen_percent.to_fixed(1)}"
      + ",{result.hash},{fit.hash}"

  hash = codec.hex(sha256.sha256(contents))
  volumes = [fit.planned, fit.volume, fit.overbreak, fit.underbreak].map(three_places)
  percents = [fit.percent(fit.overbreak), fit.percent(fit.underbreak), void.unseen_percent].map(
    percent => percent.to_fixed(1)
  )

  figures = "{volumes.join(",")},{percents.join(",")}"
  text = "{name_cell(name)},{name_cell(fit.name)},{figures},{hash},{fit.hash}"
  Line { hash, plan_hash: fit.hash, text, short_text: text }
}

// Only the name goes through the writer, which would put quotes around negative coordinates.
fn name_cell(name: Str) -> Text {
  var writer = csv.Writer.for_people(',', line_ending: :lf)
  writer.write_row([without_hash_cells(printf.replace_control_chars(name))])
  writer.take_text().trim_suffix("\n")
}

// Replaces what would make a hash in a name look like a cell, and so the line like another scan's.
// Quoting isn't enough, since a spreadsheet may save the report with another separator.
fn without_hash_cells(name: Str) -> Text {
  chars = name.char_list()
  var text = ""
  for at, char in chars {
    opens_cell = char is ',' | ';' | '"' and is_hash(chars[at + 1..].first_items(hash_size))
    closes_cell = char == '"' and is_hash(chars[..at].last_items(hash_size))
    text.push_char(if opens_cell or closes_cell { '\u{fffd}' } else { char })
  }

  text
}

fn is_hash(chars: [Char]) -> Bool {
  chars.size == hash_size and chars.all(char => char is '0'..='9' | 'a'..='f')
}

fn three_places(number: F64) -> Text {
  claim result == number.to_fixed(3) or (result == "0.000" and number.to_fixed(3) == "-0.000")

  text = number.to_fixed(3)
  if text == "-0.000" { "0.000" } else { text }
}

pub data NotText { kind: Kind }

pub NotText is Shown {
  fn text(self) -> LogLine {
    "a line can't be added to {@kind.title}; save it as CSV in UTF-8"
  }
}

// Text in UTF-16 has zero bytes, and so has a workbook. A line that's added to either is lost.
fn check_is_text(report: [u8], kind: Kind) {
  if report.has(0) { fail NotText { kind } }
}

pub fn create_if_missing(path: Path, kind: Kind) {
  io.update(path, saved => {
    claim if succeeds { result == (saved else kind.first_line.bytes) }

    check_is_text(saved else [], kind)
    copy (saved else kind.first_line.bytes)
  })
}

// Returns false if the scan had a line already. Either way, it's on the disk when this returns.
// The file is replaced and not written in place, since a power failure could then leave part of a
// line, and part of a volume looks like a whole one.
pub fn append(path: Path, line: Line) -> Bool {
  claim never uses files except [io.update]
  claim io.update.calls.size <= 1
  claim if succeeds { io.update(path) returned _ }

  var is_new = false
  io.update(path, saved => {
    // Nothing that was saved is lost, and the scan has a line, but never gets a second.
    claim succeeds == not (saved else []).has(0)
    claim if succeeds { result.starts_with(saved else []) }
    claim if succeeds {
      times_listed(result, line)
        == max(times_listed(or_heading(saved else [], line.kind()), line), 1)
    }

    check_is_text(saved else [], line.kind())
    earlier = or_heading(saved else [], line.kind())
    updated = with_line(earlier, line)
    is_new = updated.size > earlier.size
    updated
  })

  is_new
}

fn or_heading(report: [u8], kind: Kind) -> [u8] {
  if report.is_empty() { kind.first_line.bytes } else { report }
}

fn with_line(report: [u8], line: Line) -> List<u8> {
  claim result.starts_with(report)
  claim times_listed(result, line) == max(times_listed(report, line), 1)
  claim if times_listed(report, line) > 0 {
    result == report
  } else {
    text = if has_unseen_column(report) { line.text } else { line.short_text }
    any gap in ["", "\n"] { result == report + gap + text + "\n" }
  }

  if report.split_where(byte => byte is '\n' | '\r').any(row => line.is_repeat_of(row)) {
    return copy report
  }

  var longer = copy report

  // Someone may have edited the report, and left its last line open.
  if not longer.ends_with("\n") { longer.push('\n') }

  // A report without the last column may have an engineer's own in its place.
  text = if has_unseen_column(report) { line.text } else { line.short_text }
  proof appending_adds_one_row(report, longer, line, text)
  longer.extend(text)
  longer.push('\n')
  longer
}

// Whether the first line has the column's name as a whole word.
fn has_unseen_column(report: [u8]) -> Bool {
  first_line = report[..report.find_where(byte => byte is '\n' | '\r') else report.size]
  first_line
    .split_where(byte => not (byte.is_letter() or byte.is_digit() or byte == '_'))
    .any(word => word == unseen_column.bytes)
}

fn Line.is_repeat_of(self, row: [u8]) -> Bool {
  claim result == is_about(row, @hash, @plan_hash)

  proof line_has_hash(row, @hash)
  if not row.contains(@hash) { return false }
  if @plan_hash is some(plan_hash) { return has_cell(row, @hash) and has_cell(row, plan_hash) }
  [",", ";", "\t"].any(separator => {
    row.contains("{separator}{@hash}") or row.contains("{separator}\"{@hash}")
  })
}

// The whole cell has to match, since the second is a plan's name, which may begin with a hash.
fn has_cell(row: [u8], hash: Str) -> Bool {
  [",", ";", "\t"].any(separator => {
    row.ends_with("{separator}{hash}")
      or row.contains("{separator}{hash}{separator}")
      or row.contains("{separator}\"{hash}\"")
  })
}

// How many of the report's lines are about the same scan and plan as this one. Lines may end in LF,
// CR LF or CR, and the last may be open. The code mustn't share these definitions with the claims.
spec fn times_listed(report: [u8], line: Line) -> Int {
  rows_of(report).count(row => is_about(row, line.hash, line.plan_hash))
}

spec fn rows_of(report: [u8]) -> List<List<u8>> { report.split_where(byte => byte is 10 | 13) }

spec fn is_about(row: [u8], hash: [u8], plan_hash: Text?) -> Bool {
  plan = plan_hash else return is_line_of(row, hash)
  is_later_cell(row, hash) and is_later_cell(row, plan)
}

// Whether a cell after the first is just the hash, in quotes or not.
spec fn is_later_cell(row: [u8], hash: [u8]) -> Bool {
  any separator in [",", ";", "\t"] {
    row.ends_with(separator + hash)
      or row.contains(separator + hash + separator)
      or row.contains(separator + "\"" + hash + "\"")
  }
}

// Whether a cell after the first begins with the hash, in quotes or not. The name plays no part.
spec fn is_line_of(row: [u8], hash: [u8]) -> Bool {
  any separator in [",", ";", "\t"] {
    any quote in ["", "\""] { row.contains(separator + quote + hash) }
  }
}
