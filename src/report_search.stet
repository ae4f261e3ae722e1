// Finds out whether a report already has a line, however a spreadsheet has saved it since.
part of report

fn is_listed(report: [u8], line: Line) -> Bool {
  report.split_where(byte => byte is '\n' | '\r').any(row => line.is_repeat_of(row))
}

fn Line.is_repeat_of(self, row: [u8]) -> Bool {
  claim result == is_about(row, self)

  match self {
    :volumes(line) => has_cell_starting_with(row, line.hash)
    :overbreak(line) => has_whole_cell(row, line.hash) and has_whole_cell(row, line.plan_hash)
  }
}

const separators = [",", ";", "\t"]

// In the report, the only name is in the first cell, and `name_cell` keeps any part of it from
// looking like a later one. So a later cell that begins with the hash is the scan's own, whatever
// someone has typed after it.
fn has_cell_starting_with(row: [u8], hash: Str) -> Bool {
  proof row_has_hash(row, hash)
  if not row.contains(hash) { return false }  // One quick search rules out nearly every row.
  separators.any(separator => {
    row.contains("{separator}{hash}") or row.contains("{separator}\"{hash}")
  })
}

// In the overbreak report, the second cell is a plan's name, which may begin with a hash. So there
// the whole cell has to match. No plan's name can, as it ends in .obj.
fn has_whole_cell(row: [u8], hash: Str) -> Bool {
  proof row_has_hash(row, hash)
  if not row.contains(hash) { return false }
  separators.any(separator => {
    row.ends_with("{separator}{hash}")
      or row.contains("{separator}{hash}{separator}")
      or row.contains("{separator}\"{hash}\"")
  })
}
