// The report, a CSV file with a line for each scan, and the overbreak report, which has one for
// each scan and plan that were compared.
import codec
import csv
import io
import printf
import sha256
import ./overbreak { Fit }
import ./void { Void }

part report_cells, report_lemmas, report_rule, report_search

const unseen_column = "unseen_percent"

pub const heading = "file,volume_m3,"
  + "min_east_m,min_north_m,min_elevation_m,max_east_m,max_north_m,max_elevation_m,"
  + "sha256,{unseen_column}\n"

pub const overbreak_heading = "file,plan,planned_m3,volume_m3,overbreak_m3,underbreak_m3,"
  + "overbreak_percent,underbreak_percent,unseen_percent,sha256,plan_sha256\n"

pub table Kind | first_line: Str   | title: LogLine {
  volumes      | heading           | "the report"
  overbreak    | overbreak_heading | "the overbreak report"
}

// A line for one report or the other, without its newline. It's known by its hashes alone, since a
// file may be renamed while it's taken in, and a spreadsheet rewrites the other cells.
pub type Line = volumes(VolumeLine) | overbreak(OverbreakLine)

// `short_text` stops at the hash, for a report that has no column for the unseen share.
pub type VolumeLine { hash: Text, text: Row, short_text: Row }
  claim is_about_scan(@text, @hash) and is_about_scan(@short_text, @hash)

pub type OverbreakLine { hash: Text, plan_hash: Text, text: Row }
  claim is_about_pair(@text, @hash, @plan_hash)

type Row = Text where not it.has('\n'), not it.has('\r')

pub data NotText { kind: Kind }

pub NotText is Shown {
  fn text(self) -> LogLine {
    "a line can't be added to {@kind.title}; save it as CSV in UTF-8"
  }
}

// Text in UTF-16 has zero bytes, and so has a workbook. A line that's added to either is lost.
fn check_is_text(report: [u8], kind: Kind) {
  if report.has(0) { fail NotText { kind } }
}

pub fn create_if_missing(path: Path, kind: Kind) {
  io.update(path, saved => {
    claim if succeeds { result == (saved else kind.first_line.bytes) }

    check_is_text(saved else [], kind)
    copy (saved else kind.first_line.bytes)
  })
}

// Returns false if the scan had a line already. Either way, it's on the disk when this returns.
// The file is replaced and not written in place, since a power failure could then leave part of a
// line, and part of a volume looks like a whole one.
pub fn append(path: Path, line: Line) -> Bool {
  claim never uses files except [io.update]
  claim io.update.calls.size <= 1
  claim if succeeds { io.update(path) returned _ }

  kind: Kind = match line {
    :volumes(_) => :volumes
    :overbreak(_) => :overbreak
  }

  var is_new = false
  io.update(path, saved => {
    // Nothing that was saved is lost, and the scan has a line, but never gets a second.
    claim succeeds == not (saved else []).has(0)
    claim if succeeds { result.starts_with(saved else []) }
    claim if succeeds {
      times_listed(result, line) == max(times_listed(or_heading(saved else [], kind), line), 1)
    }

    check_is_text(saved else [], kind)
    earlier = or_heading(saved else [], kind)
    updated = with_line(earlier, line)
    is_new = updated.size > earlier.size
    updated
  })

  is_new
}

fn or_heading(report: [u8], kind: Kind) -> [u8] {
  if report.is_empty() { kind.first_line.bytes } else { report }
}

fn with_line(report: [u8], line: Line) -> List<u8> {
  claim result.starts_with(report)
  claim times_listed(result, line) == max(times_listed(report, line), 1)
  claim if times_listed(report, line) > 0 {
    result == report
  } else {
    any gap in ["", "\n"] { result == report + gap + text_due(report, line) + "\n" }
  }

  if is_listed(report, line) { return copy report }

  var longer = copy report

  // Someone may have edited the report, and left its last line open.
  if not longer.ends_with("\n") { longer.push('\n') }

  proof appending_adds_one_row(report, longer, line)
  longer.extend(line.text_for(report))
  longer.push('\n')
  longer
}

fn Line.text_for(self, report: [u8]) -> Str {
  match self {
    // A report without the last column may have an engineer's own in its place.
    :volumes(line) => if has_unseen_column(report) { line.text } else { line.short_text }
    :overbreak(line) => line.text
  }
}

// Whether the first line has the column's name as a whole word.
fn has_unseen_column(report: [u8]) -> Bool {
  first_line = report[..report.find_where(byte => byte is '\n' | '\r') else report.size]
  first_line
    .split_where(byte => not (byte.is_letter() or byte.is_digit() or byte == '_'))
    .any(word => word == unseen_column.bytes)
}
