import system { FakeDisk }
import ./engineer { hash_of, volumes_in }
import ./logger { file_of, octahedron, octahedron_file }
import ./scan { Scan }

const intake = Intake {
  folders: Folders { drop: "drop", archive: "archive", rejects: "rejects" },
  report: "report.csv",
}

with Fs, Disk, FileInfo, FileControl = FakeDisk.new()

fn take_file(name: Str, contents: [u8], is_abandoned: Bool = false) -> Outcome {
  Fs.files["drop/{name}"] = contents
  take_again(name, is_abandoned)
}

fn take_again(name: Str, is_abandoned: Bool = false) -> Outcome {
  stat = io.stat("drop/{name}") else panic("it's in the drop folder")
  intake.take_in(Arrival { name, stat }, is_abandoned)
}

// What's found of a new scan with no blind spot, when neither strays nor plans are looked for.
fn whole_scan_of(volume: F64) -> Findings {
  Findings {
    volume,
    unseen_percent: 0.0,
    stray_count: none,
    has_new_line: true,
    comparison: :not_asked,
  }
}

test "each scan's line is written before its file moves" {
  expect take_file("a", octahedron_file(3000)) == :archived("a", whole_scan_of(36.0))
  expect take_file("b", octahedron_file(6000)) == :archived("b", whole_scan_of(288.0))
  expect volumes_in(io.read_text("report.csv")) == ["a 36.000", "b 288.000"]
  expect Fs.files["archive/a"] == octahedron_file(3000)
  expect Fs.files.keys().sorted() == ["archive/a", "archive/b", "report.csv"]

  // Each is held, and then archived.
  expect Fs.rename.calls.size == 2 and FileControl.rename_new_in.calls.size == 2
  expect before Fs.rename(from, _) {
    from is :path(path) | :in_parent(_, path)
      and has_saved_line("{path.display()}".trim_prefix("drop/"))
  }

  expect before FileControl.rename_new_in(_, name, _, _) { has_saved_line(name) }
}

fn has_saved_line(name: [u8]) -> Bool {
  any Disk.write_at(_, _, written) returned :done {
    written.contains(concat(["\n", name, ","]))
      and after Disk.write_at(_, _, _) returned _ { Disk.publish returned :done }
  }
}

test "a file whose trailer disagrees is rejected at once, and adds nothing to the report" {
  var contents = octahedron_file(3000)
  contents[contents.size - each(8, 4)] += 1
  expect take_file("a", contents)
    is :rejected("a", :wrong_length(117, 116) | :wrong_ring_count(4, 3))
  expect Fs.files.keys() == ["rejects/a"] and Fs.files["rejects/a"] == contents
}

test "a file with no trailer is only rejected once it's abandoned" {
  expect take_file("a", octahedron_file(3000)[..each(0, 44, 104, 115)]) == :awaiting_trailer
  expect take_again("a", is_abandoned: true) == :rejected("a", :no_trailer)
  expect Fs.files.keys() == ["rejects/a"]
}

test "a file that's open for writing is left alone, however long it's been" {
  Fs.files["drop/a"] = octahedron_file(3000)[..each(104, 116)]
  _file = io.open_to_write("drop/a")
  expect take_again("a", is_abandoned: true) == :in_use
  expect Fs.files.keys() == ["drop/a"]
}

test "a scan stays in the drop folder if its line can't be written" {
  Fs.files["drop/a"] = octahedron_file(3000)
  Fs.free_bytes = 0
  expect take_again("a") fails io.Error { reason: :full, .. }
  expect Fs.rename never called and FileControl.rename_new_in never called
}

test "a scan that couldn't be moved isn't reported again" {
  if each(true, false) {
    Fs.rename.answer_next(:failed(:denied))
  } else {
    FileControl.rename_new_in.answer_next(:failed(:denied))
  }

  expect take_file("a", octahedron_file(3000)) fails io.Error { reason: :denied, .. }
  expect take_again("a") == :archived("a", Findings { ..whole_scan_of(36.0), has_new_line: false })
  expect volumes_in(io.read_text("report.csv")) == ["a 36.000"]
}

test "two scans with one name are both reported and kept" {
  expect take_file("a", octahedron_file(3000)) == :archived("a", whole_scan_of(36.0))
  expect take_file("a", octahedron_file(6000)) == :archived("a.2", whole_scan_of(288.0))
  expect volumes_in(io.read_text("report.csv")) == ["a 36.000", "a 288.000"]
}

test "a scan with a blind spot can be told from a whole one" {
  Scan { header, rings } = octahedron(3000)
  (whole, half) = (file_of(header, rings), file_of(header, rings[..2]))
  _ = take_file("a.cav", whole)
  _ = take_file("b.cav", half)

  [heading, first, second] = io.read_text("report.csv").lines() else panic("there are two scans")
  expect heading.ends_with(",sha256,unseen_percent")
  expect first == "a.cav,36.000,-3.000,-3.000,-3.000,3.000,3.000,3.000,{hash_of(whole)},0.0"
  expect second == "b.cav,18.000,-3.000,-3.000,0.000,3.000,3.000,3.000,{hash_of(half)},36.6"
}
