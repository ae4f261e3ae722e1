// Writes the cells of a line, for either report.
part of report

const hash_size = 64

pub fn line_for(name: Str, contents: [u8], void: Void) -> VolumeLine {
  claim result.hash == codec.hex(sha256.sha256(contents))

  // These are the heading's columns.
  claim result.short_text
    == name_cell(name)
      + ",{three_places(void.volume)}"
      + ",{three_places(void.bounds.low.x)}"
      + ",{three_places(void.bounds.low.y)}"
      + ",{three_places(void.bounds.low.z)}"
      + ",{three_places(void.bounds.high.x)}"
      + ",{three_places(void.bounds.high.y)}"
      + ",{three_places(void.bounds.high.z)}"
      + ",{result.hash}"

  claim result.text == result.short_text + ",{void.unseen_percent.to_fixed(1)}"

  (low, high) = (void.bounds.low, void.bounds.high)
  numbers = [void.volume, low.x, low.y, low.z, high.x, high.y, high.z].map(three_places)
  hash = codec.hex(sha256.sha256(contents))
  short_text = "{name_cell(name)},{numbers.join(",")},{hash}"
  VolumeLine { hash, text: "{short_text},{void.unseen_percent.to_fixed(1)}", short_text }
}

pub fn overbreak_line_for(name: Str, contents: [u8], void: Void, fit: Fit) -> OverbreakLine {
  claim result.hash == codec.hex(sha256.sha256(contents)) and result.plan_hash == fit.hash
  claim result.text
    == name_cell(name)
      + ",{name_cell(fit.name)}"
      + ",{three_places(fit.planned)}"
      + ",{three_places(fit.volume)}"
      + ",{three_places(fit.overbreak)}"
      + ",{three_places(fit.underbreak)}"
      + ",{(fit.overbreak / fit.planned * 100.0).to_fixed(1)}"
      + ",{(fit.underbreak / fit.planned * 100.0).to_fixed(1)}"
      + ",{void.unseen_percent.to_fixed(1)}"
      + ",{result.hash},{fit.hash}"

  hash = codec.hex(sha256.sha256(contents))
  volumes = [fit.planned, fit.volume, fit.overbreak, fit.underbreak].map(three_places)
  percents = [fit.percent(fit.overbreak), fit.percent(fit.underbreak), void.unseen_percent].map(
    percent => percent.to_fixed(1)
  )

  figures = "{volumes.join(",")},{percents.join(",")}"
  text = "{name_cell(name)},{name_cell(fit.name)},{figures},{hash},{fit.hash}"
  OverbreakLine { hash, plan_hash: fit.hash, text }
}

// Only the name goes through the writer, which would put quotes around negative coordinates.
fn name_cell(name: Str) -> Text {
  var writer = csv.Writer.for_people(',', line_ending: :lf)
  writer.write_row([without_hash_cells(printf.replace_control_chars(name))])
  writer.take_text().trim_suffix("\n")
}

// Replaces what would make a hash in a name look like a cell, and so the line like another scan's.
// Quoting isn't enough, since a spreadsheet may save the report with another separator.
fn without_hash_cells(name: Str) -> Text {
  chars = name.char_list()
  var text = ""
  for at, char in chars {
    opens_cell = char is ',' | ';' | '"' and is_hash(chars[at + 1..].first_items(hash_size))
    closes_cell = char == '"' and is_hash(chars[..at].last_items(hash_size))
    text.push_char(if opens_cell or closes_cell { '\u{fffd}' } else { char })
  }

  text
}

fn is_hash(chars: [Char]) -> Bool {
  chars.size == hash_size and chars.all(char => char is '0'..='9' | 'a'..='f')
}

fn three_places(number: F64) -> Text {
  claim result == number.to_fixed(3) or (result == "0.000" and number.to_fixed(3) == "-0.000")

  text = number.to_fixed(3)
  if text == "-0.000" { "0.000" } else { text }
}
