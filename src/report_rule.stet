// When a report counts as having a line, and what's added if it hasn't, for claims. The code
// mustn't share these definitions, so that one slip can't change both.
part of report

// How many of the report's lines are about the same scan and plan as this one. Lines may end in LF,
// CR LF or CR, and the last may be open.
spec fn times_listed(report: [u8], line: Line) -> Int {
  rows_of(report).count(row => is_about(row, line))
}

spec fn rows_of(report: [u8]) -> List<List<u8>> { report.split_where(byte => byte is 10 | 13) }

spec fn is_about(row: [u8], line: Line) -> Bool {
  match line {
    :volumes(of) => is_about_scan(row, of.hash)
    :overbreak(of) => is_about_pair(row, of.hash, of.plan_hash)
  }
}

spec fn is_about_pair(row: [u8], hash: [u8], plan_hash: [u8]) -> Bool {
  is_later_cell(row, hash) and is_later_cell(row, plan_hash)
}

// Whether a cell after the first is just the hash, in quotes or not.
spec fn is_later_cell(row: [u8], hash: [u8]) -> Bool {
  any separator in [",", ";", "\t"] {
    row.ends_with(separator + hash)
      or row.contains(separator + hash + separator)
      or row.contains(separator + "\"" + hash + "\"")
  }
}

// Whether a cell after the first begins with the hash, in quotes or not. The name plays no part.
spec fn is_about_scan(row: [u8], hash: [u8]) -> Bool {
  any separator in [",", ";", "\t"] {
    any quote in ["", "\""] { row.contains(separator + quote + hash) }
  }
}

spec fn text_due(report: [u8], line: Line) -> Text {
  match line {
    :volumes(of) => if has_unseen_column(report) { of.text } else { of.short_text }
    :overbreak(of) => of.text
  }
}
