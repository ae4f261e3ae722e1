import system { FakeDisk }
import vectors { vec3 }
import extra/space { Bounds }

const stope = Void {
  volume: 24_000.1234,
  bounds: Bounds {
    low: vec3(-0.0001, 7_000_000.5, -812.25),
    high: vec3(30.0, 7_000_020.0, -772.0),
  },
}

test "a line has the name, the volume, the box and the hash" {
  expect line_for("a.cav", "abc", stope)
    == "a.cav,24000.123,0.000,7000000.500,-812.250,30.000,7000020.000,-772.000,"
      + "ba7816bf8f01cfea414140de5dae2223b00361a396177a9cb410ff61f20015ad\n"
}

test "no name can break its line or shift the columns" (name: Text) {
  line = line_for(name, "", stope)
  expect line.count("\n") == 1
  [cells] = csv.rows(line, ',') else panic("a line is one row")
  expect cells.size == 9 and cells[1] == "24000.123"
}

test "a name can't run as a formula in a spreadsheet" {
  expect csv.rows(line_for("=1+1", "", stope), ',')[0][0] == "'=1+1"
}

test "each line is added once, below the heading"
    with Fs, Disk, FileInfo, FileControl = FakeDisk.new() {
  for line in ["ab,1\n", "b,1\n", "ab,1\n"] { append("report.csv", line) }
  expect io.read_text("report.csv") == "{heading}ab,1\nb,1\n"
}

test "a last line with no newline is kept whole" {
  expect with_line("file\na,1", "b,2\n") == "file\na,1\nb,2\n".bytes
}
