// Steps in the proofs of report.stet.
part of report

proof fn row_has_hash(row: [u8], hash: [u8]) {
  claim if is_about_scan(row, hash) or is_later_cell(row, hash) { row.contains(hash) }
}

// `closed` is the report once its last line has a newline.
proof fn appending_adds_one_row(report: [u8], closed: [u8], line: Line) {
  require closed.ends_with("\n"), closed == report or closed == report + "\n"

  spec text = text_due(report, line)
  claim times_listed(closed + text + "\n", line) == times_listed(report, line) + 1

  earlier = closed[..closed.size - 1]
  prove closed == earlier + "\n" + []
  prove closed + text + "\n" == earlier + "\n" + (text + "\n" + [])
  prove not is_about([], line)
  prove rows_of([]) == [[]] and rows_of(text) == [text]
  rows_join(earlier, [])
  rows_join(earlier, text + "\n" + [])
  rows_join(text, [])
}

proof fn rows_join(first: [u8], second: [u8]) {
  claim rows_of(first + "\n" + second) == rows_of(first) + rows_of(second)

  if first.find_where(byte => byte is 10 | 13) is some(end) { rows_join(first[end + 1..], second) }
}
