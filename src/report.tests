import system { FakeDisk }
import vectors { vec3 }
import extra/space { Bounds }
import ./engineer { hash_of, in_utf16 }
import ./logger

const stope = Void {
  volume: 24_000.1234,
  bounds: Bounds {
    low: vec3(-0.0001, 7_000_000.5, -812.25),
    high: vec3(30.0, 7_000_020.0, -772.0),
  },
  unseen_percent: 20.66,
}

test "a line has the name, the volume, the box, the hash and the unseen share" {
  expect line_for("a.cav", "abc", stope).text
    == "a.cav,24000.123,0.000,7000000.500,-812.250,30.000,7000020.000,-772.000,"
      + "ba7816bf8f01cfea414140de5dae2223b00361a396177a9cb410ff61f20015ad,20.7"
}

test "no name can break its line or shift the columns" (name: Text) {
  line = line_for(name, "", stope).text
  expect line.count("\n") == 0
  [cells] = csv.rows(line, ',') else panic("a line is one row")
  expect cells.size == 10 and cells[1] == "24000.123"
}

test "a name can't run as a formula in a spreadsheet" {
  expect csv.rows(line_for("=1+1", "", stope).text, ',')[0][0] == "'=1+1"
}

test "each line is added once, below the heading"
    with Fs, Disk, FileInfo, FileControl = FakeDisk.new() {
  (first, second) = (line_for("ab", "1", stope), line_for("b", "2", stope))
  expect [first, second, first].map(line => append("report.csv", :volumes(line)))
    == [true, true, false]
  expect io.read_text("report.csv") == "{heading}{first.text}\n{second.text}\n"
}

test "a last line with no newline is kept whole" {
  line = line_for("b", "", stope)
  expect with_line("{heading}a,1", :volumes(line)) == "{heading}a,1\n{line.text}\n".bytes
  expect with_line("file\na,1", :volumes(line)) == "file\na,1\n{line.short_text}\n".bytes
}

fn cells_added_to(report: Str) -> Int {
  added = with_line(report, :volumes(line_for("a", "", stope)))[report.size..]
  added.split(',').count()
}

test "a line has ten cells just if the report's first line has the word unseen_percent" {
  end = each(LineEnd.all).characters
  expect cells_added_to("file,sha256,unseen_percent,planned_m3{end}") == 10
  expect cells_added_to("\u{feff}unseen_percent\tfile{end}") == 10
  expect cells_added_to("\"file\";\"unseen_percent (%)\"{end}") == 10
  expect cells_added_to("file,unseen_percent") == 10

  expect cells_added_to("file,sha256{end}") == 9
  expect cells_added_to("file,sha256{end}unseen_percent.cav,1{end}") == 9
  expect cells_added_to("{end}{heading}") == 9
  expect cells_added_to("file,sha256,my_unseen_percent,unseen_percentile{end}") == 9
}

// Other forms that the report's file may be given, and whether a line of UTF-8 can be read there.
table Form       | takes_a_line: Bool {
  utf8_with_mark | true
  windows_1252   | true
  utf16_little   | false
  utf16_big      | false
  utf32          | false
  workbook       | false
  scan           | false
}

fn Form.sample(self) -> List<u8> {
  match self {
    :utf8_with_mark => concat(["\u{feff}", heading, "Süd\n"])
    :windows_1252 => concat([heading, "S", [0xfc], "d\n"])
    :utf16_little => in_utf16(heading)
    :utf16_big => heading.bytes.flat_map(byte => [0, byte])
    :utf32 => heading.bytes.flat_map(byte => [byte, 0, 0, 0])
    :workbook => concat(["PK", [3, 4, 20, 0, 0, 0, 8, 0]])
    :scan => logger.octahedron_file(3000)
  }
}

test "a line is added where it can be read, and any other file is refused and left as it was"
    with Fs, Disk, FileInfo, FileControl = FakeDisk.new() {
  form = each(Form.all)
  Fs.files["report.csv"] = form.sample()
  line = line_for("a", "abc", stope)
  is_added = append("report.csv", :volumes(line)) catch _ { false }
  expect is_added == form.takes_a_line
  expect io.read("report.csv")
    == concat([form.sample(), if is_added { "{line.text}\n" } else { "" }])
}

// How a spreadsheet may write the report when it saves it.
data Dialect {
  separator: Separator,
  line_end: LineEnd,
  quotes_every_cell: Bool,
  has_byte_order_mark: Bool,
  leaves_last_line_open: Bool,
  shortens_numbers: Bool,
  rewrites_names: Bool,
  adds_a_column: Bool,
  numbers_the_rows: Bool,
  reverses_rows: Bool,
}

table Separator | character: Str {
  comma         | ","
  semicolon     | ";"
  tab           | "\t"
}

table LineEnd | characters: Str {
  lf          | "\n"
  crlf        | "\r\n"
  cr          | "\r"
}

fn Dialect.cell(self, value: Str) -> Text {
  needs_quotes = value.has('"') or value.contains(@separator.character)
  if @quotes_every_cell or needs_quotes { "\"{value.replace("\"", "\"\"")}\"" } else { value }
}

fn Dialect.save(self, report: [u8]) -> List<u8> {
  var rows = csv.rows(report.utf8_lossy(), ',')
  if @reverses_rows { rows.reverse() }
  for index, edit row in rows {
    if @shortens_numbers {
      for edit number in row[1..8] { number = number.trim_suffix(".000").replace(".", ",") }
    }

    if @rewrites_names { row[0] = "7" }
    if @adds_a_column { row.push("checked") }
    if @numbers_the_rows { row.insert(0, "{index}") }
  }

  lines = rows.map(row => row.map(value => @cell(value)).join(@separator.character))
  concat([
    if @has_byte_order_mark { "\u{feff}" } else { "" },
    lines.join(@line_end.characters),
    if @leaves_last_line_open { "" } else { @line_end.characters },
  ])
}

test "a scan is found again under any name, after a spreadsheet has saved the report" (
  name: Text,
  later_name: Text,
  dialect: Dialect,
) {
  line = line_for(name, "abc", stope)
  saved =
    dialect.save(with_line(each(heading, heading.replace(",unseen_percent", "")), :volumes(line)))
  expect with_line(saved, :volumes(line)) == saved
  expect with_line(saved, :volumes(line_for(later_name, "abc", stope))) == saved
}

// Some of these are the start or the end of another, or are like another's cell.
const names = ["a", "ab", "ba", "a,b", "a;b", "a,", "\"a\"", "a\"", "file", "=a"]

type NameIndex = Int where 0 <= it < 10
type ScanNumber = Int where 0 <= it < 10
type Step = add(NameIndex, ScanNumber) | save(Dialect)

test "a scan gets a line just if none with its contents came before" (steps: List<Step>) {
  var report = copy heading.bytes, as_written = copy heading.bytes, seen = Set<Int>()
  var is_heading_first = true
  for step in steps {
    match step {
      :add(index, number) => {
        line = line_for(names[index], "{number}", stope)
        longer = with_line(report, :volumes(line))
        if seen.has(number) {
          expect longer == report
        } else {
          text = if is_heading_first { line.text } else { line.short_text }
          expect longer.size > report.size and longer.ends_with("\n{text}\n")
          as_written.extend("{line.text}\n")
        }

        seen.add(number)
        report = longer
      }
      :save(dialect) => {
        report = dialect.save(as_written)
        is_heading_first = not dialect.reverses_rows or seen.is_empty()
      }
    }
  }
}

test "a file that's named for another scan's hash doesn't pass for that scan" {
  line = line_for("a", "2", stope)
  report = with_line(
    with_line(heading, :volumes(line_for(line.hash, "1", stope))),
    :volumes(line_for("a", "3", stope)),
  )
  saved = report.replace("\n", each(LineEnd.all).characters)
  expect with_line(saved, :volumes(line)).ends_with("\n{line.text}\n")
}

fn overbreak_line(name: Str, scan: Str, plan_name: Str, plan: Str) -> OverbreakLine {
  fit = Fit {
    name: plan_name,
    hash: hash_of(plan),
    planned: 20_000.0,
    volume: stope.volume,
    overbreak: 5000.1234,
    underbreak: 1000.0,
  }

  overbreak_line_for(name, scan, stope, fit)
}

test "an overbreak line has the heading's columns" {
  expect overbreak_heading
    == "file,plan,planned_m3,volume_m3,overbreak_m3,underbreak_m3,"
      + "overbreak_percent,underbreak_percent,unseen_percent,sha256,plan_sha256\n"

  expect overbreak_line("=a", "1", "-p,2.obj", "2").text
    == `"'=a","'-p,2.obj",20000.000,24000.123,5000.123,1000.000,25.0,5.0,20.7,`
      + "{hash_of("1")},{hash_of("2")}"
}

test "no names can break an overbreak line or shift its columns" (name: Text, plan_name: Text) {
  [cells] =
    csv.rows(overbreak_line(name, "1", plan_name, "2").text, ',') else panic("a line is one row")
  expect cells.size == 11 and cells[2] == "20000.000"
}

test "an overbreak report that has gone gets its own heading again"
    with Fs, Disk, FileInfo, FileControl = FakeDisk.new() {
  line = overbreak_line("a", "1", "p.obj", "2")
  expect append("over.csv", :overbreak(line)) and not append("over.csv", :overbreak(line))
  expect io.read_text("over.csv") == "{overbreak_heading}{line.text}\n"
}

type FewNumber = Int where 0 <= it < 3
type PairStep = add(NameIndex, scan: FewNumber, plan: FewNumber) | save(Dialect)

test "a scan and a plan get a line just if they haven't one together" (steps: List<PairStep>) {
  var report = copy overbreak_heading.bytes, as_written = copy overbreak_heading.bytes
  var seen = Set<(Int, Int)>()
  for step in steps {
    match step {
      :add(index, scan, plan) => {
        line = overbreak_line(names[index], "scan {scan}", "{names[9 - index]}.obj", "plan {plan}")
        longer = with_line(report, :overbreak(line))
        if seen.has((scan, plan)) {
          expect longer == report
        } else {
          expect longer.size > report.size and longer.ends_with("\n{line.text}\n")
          as_written.extend("{line.text}\n")
        }

        seen.add((scan, plan))
        report = longer
      }
      :save(dialect) => report = dialect.save(as_written)
    }
  }
}

test "a plan that's named for a hash doesn't pass for another scan or plan" (dialect: Dialect) {
  (scan, plan) = each(("2", "p"), ("1", "q"))
  earlier = overbreak_line("a", "1", "{hash_of(if scan == "2" { scan } else { plan })}.obj", "p")
  line = overbreak_line("b", scan, "p.obj", plan)
  saved = dialect.save(with_line(overbreak_heading, :overbreak(earlier)))
  expect with_line(saved, :overbreak(line)).ends_with("\n{line.text}\n")
}

// Names are made of these.
table Part   | spelling: Text {
  other_scan | hash_of("2")
  other_plan | hash_of("q")
  comma      | ","
  semicolon  | ";"
  tab        | "\t"
  quote      | "\""
  line_break | "\n"
  letter     | "a"
}

fn name_of(parts: [Part]) -> Text { parts.map(part => part.spelling).join("") }

fn is_added_after(earlier: Line, line: Line, dialect: Dialect) -> Bool {
  written = with_line(if earlier is :volumes(_) { heading } else { overbreak_heading }, earlier)
  report = each(written, dialect.save(written))
  with_line(report, line).size > report.size
}

test "no file's name costs another scan or plan its line, in either report" (
  scan_parts: List<Part>,
  plan_parts: List<Part>,
  dialect: Dialect,
) {
  (name, plan_name) = (name_of(scan_parts), "{name_of(plan_parts)}.obj")

  // README.md has this limit: a column in front makes a cell of a hash that begins a file's name.
  if dialect.numbers_the_rows and scan_parts.first() is some(:other_scan | :other_plan) { return }

  expect is_added_after(
    :volumes(line_for(name, "1", stope)),
    :volumes(line_for("b", "2", stope)),
    dialect,
  )
  (scan, plan) = each(("2", "p"), ("1", "q"), ("2", "q"))
  expect is_added_after(
    :overbreak(overbreak_line(name, "1", plan_name, "p")),
    :overbreak(overbreak_line("b", scan, "p.obj", plan)),
    dialect,
  )
}

test "nor does anything on either side of a hash in a plan's name" (dialect: Dialect) {
  around = [""] + Part.all.map(part => part.spelling)
  earlier = overbreak_line("a", "1", "{each(around)}{hash_of("2")}{each(around)}.obj", "p")
  expect is_added_after(
    :overbreak(earlier),
    :overbreak(overbreak_line("b", "2", "p.obj", "p")),
    dialect,
  )
}

test "a name is only changed where a hash in it would look like a cell" {
  hash = hash_of("2")
  expect name_cell("x,{hash},y.cav") == "\"x\u{fffd}{hash},y.cav\""
  expect name_cell("x;\"{hash}\".cav") == "\"x;\u{fffd}{hash}\u{fffd}.cav\""

  kept: List<Text> = ["{hash}.cav", "x, {hash};y", "x,{hash[1..]},y", "x,{hash.upper_ascii()}"]
  for name in kept { expect csv.rows(name_cell(name), ',') == [[name]] }
}
