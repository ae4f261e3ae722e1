// Finds out whether a report already has a line, however a spreadsheet has saved it since.
part of report

fn is_listed(report: [u8], line: Line) -> Bool {
  report.split_where(byte => byte is '\n' | '\r').any(row => line.is_repeat_of(row))
}

fn Line.is_repeat_of(self, row: [u8]) -> Bool {
  claim result == is_about(row, @hash, @plan_hash)

  proof line_has_hash(row, @hash)
  if not row.contains(@hash) { return false }
  if @plan_hash is some(plan_hash) { return has_cell(row, @hash) and has_cell(row, plan_hash) }
  [",", ";", "\t"].any(separator => {
    row.contains("{separator}{@hash}") or row.contains("{separator}\"{@hash}")
  })
}

// The whole cell has to match, since the second is a plan's name, which may begin with a hash.
fn has_cell(row: [u8], hash: Str) -> Bool {
  [",", ";", "\t"].any(separator => {
    row.ends_with("{separator}{hash}")
      or row.contains("{separator}{hash}{separator}")
      or row.contains("{separator}\"{hash}\"")
  })
}
