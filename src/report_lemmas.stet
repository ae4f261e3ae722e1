// Steps in the proofs of report.stet.
part of report

proof fn line_has_hash(row: [u8], name: [u8], hash: [u8]) {
  claim if is_line_of(row, name, hash) { row.contains(hash) }

  prove every separator in [",", ";", "\t"] {
    every quote in ["", "\""] {
      if row.contains(separator + quote + hash) { row.contains(hash) }
    }
  } by {
    contains_end(row, separator + quote, hash)
  }
}

proof fn contains_end(text: [u8], start: [u8], end: [u8]) {
  claim if text.contains(start + end) { text.contains(end) }

  prove every at in 0..text.size + 1 {
    if appears_at(text, start + end, at) { appears_at(text, end, at + start.size) }
  }
}

// `closed` is the report once its last line has a newline.
proof fn appending_adds_one_row(report: [u8], closed: [u8], line: Line) {
  require closed.ends_with("\n"), closed == report or closed == report + "\n"
  claim times_listed(closed + line.text + "\n", line) == times_listed(report, line) + 1

  earlier = closed[..closed.size - 1]
  prove closed == earlier + "\n" + []
  prove closed + line.text + "\n" == earlier + "\n" + (line.text + "\n" + [])
  prove not is_line_of([], line.name, line.hash)
  prove rows_of([]) == [[]] and rows_of(line.text) == [line.text]
  rows_join(earlier, [])
  rows_join(earlier, line.text + "\n" + [])
  rows_join(line.text, [])
}

proof fn rows_join(first: [u8], second: [u8]) {
  claim rows_of(first + "\n" + second) == rows_of(first) + rows_of(second)

  whole = first + "\n" + second
  if first.find_where(byte => byte is 10 | 13) is some(end) {
    find_at(whole, byte => byte is 10 | 13, end)
    prove whole[end + 1..] == first[end + 1..] + "\n" + second
    rows_join(first[end + 1..], second)
  } else {
    find_at(whole, byte => byte is 10 | 13, first.size)
  }
}
