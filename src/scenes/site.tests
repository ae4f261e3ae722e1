// A simulated mine site, with the intake, its folders and its reports, for the scenes beside this.
import file_details
import io
import server/scenarios {
  HostProcess, main_host, read_file, read_file_bytes, start_command, wait, write_file,
}
import ../designer { Face }
import ../engineer { hash_of, volumes_in }
import ../logger { file_of_scan, octahedron_file }
import ../report
import ../surveyor { survey_stope }

pub const with_plans = "--plans plans --overbreak over.csv"

pub fn command_line(
  options: Str = "",
  drop: Str = "drop",
  report_file: Str = "report.csv",
) -> Text {
  "--drop {drop} --archive archive --rejects rejects --report {report_file} {options}"
}

pub fn start_intake(
  options: Str = "",
  drop: Str = "drop",
  report_file: Str = "report.csv",
) -> HostProcess {
  process = start_command(command_line(options, drop, report_file))
  wait(100ms)
  process
}

pub fn drop_and_wait(name: Str, contents: [u8]) {
  write_file("drop/{name}", contents)
  wait(1s)
}

// Starts an intake for this one scan. Returns its line in the log, and the box in the report.
pub fn take_in_alone(contents: [u8], options: Str) -> (Text, Text) {
  write_file("drop/a", contents)
  intake = start_intake(options)
  wait(1s)
  expect read_file_bytes("archive/a") == contents

  [heading, line] = (read_file("report.csv") else "").lines() else panic("there's one scan")
  cells = line.split(',').list()
  expect "{heading}\n" == report.heading and cells.size == 10
  expect cells[8] == hash_of(contents)

  logged = intake.stderr().lines()[1].trim_prefix(`"a": `).trim_suffix("; archived as a")
  expect logged.starts_with("{cells[1]} m3; {cells[9]}% unseen")
  (logged, cells[2..8].join(","))
}

// Starts an intake for the stope's scan and these plans, and returns the log.
pub fn take_in_stope_among(plans: [(Str, List<Face>)]) -> Text {
  for (name, faces) in plans { write_file("plans/{name}", designer.file_of(faces)) }
  write_file("drop/a", file_of_scan(survey_stope()))
  intake = start_intake(with_plans)
  wait(1s)
  expect volumes() == ["a 23986.834"] and names_in("archive") == "a"
  intake.stderr()
}

// Makes file calls on the machine's disk, as another program would. None of them may fail.
pub fn on_disk<R>(calls: fn() -> R fails io.Error) -> R {
  main_host().run_function(() => calls() catch e { panic("{e}") })
}

// Lists every file in a folder, with those in its subfolders.
pub fn names_in(folder: Str) -> Text {
  on_disk(() => io.walk("./{folder}", _ => true))
    .filter(entry => entry.stat.kind is not :folder and entry.name != ".keep")
    .map(entry => entry.name)
    .join(" ")
}

pub fn set_mode(path: Path, mode: Int) { on_disk(() => file_details.chmod(path, mode)) }

// As `cp -p` would, from a logger whose clock isn't set. Scans that were made with the same
// settings have the same size, so the file's Stat doesn't change.
pub fn rewrite_in_place(path: Path, contents: [u8]) {
  on_disk(() => {
    before = io.stat(path) else fail io.error(path, :missing)
    io.open_to_write(path).write_at(0, contents)
    file_details.set_times(path, before.modified, before.modified)
    expect io.stat(path) == before
  })
}

// Holds a file open for writing while `meanwhile` runs, and then gives it the whole of its text.
pub fn finish_after(path: Path, whole: Str, meanwhile: fn()) {
  on_disk(() => {
    file = io.open_to_write(path)
    meanwhile()
    file.write_at(0, whole)
  })
}

// Returns the name and the volume from each of the report's lines.
pub fn volumes() -> List<Text> { volumes_in(read_file("report.csv") else return []) }

// Returns all that's below the overbreak report's heading, or none if it has no such heading.
pub fn overbreak_text() -> Text? {
  (try read_file("over.csv")).strip_prefix(report.overbreak_heading)
}

// Returns the plan, its volume, the overbreak and the underbreak from each overbreak line.
pub fn plan_figures() -> List<Text> {
  (overbreak_text() else "").lines().map(line => {
    cells = line.split(',').list()
    [cells[1], cells[2], cells[4], cells[5]].join(" ")
  })
}

// The figures in the overbreak line of the octahedron of 3 m against `designer.p_obj`.
pub const p_figures = "80.000,36.000,3.333,47.333,4.2,59.2,0.0"

// Ends an overbreak line with the hashes of that octahedron and of this plan's text.
pub fn with_hashes(start: Str, plan: Str) -> Text {
  "{start},{hash_of(octahedron_file(3000))},{hash_of(plan)}\n"
}

// Every scan in the archive has its line, and there's nothing in the rejects folder.
pub fn expect_archive_is_reported() {
  for name in names_in("archive").words() {
    // `read_file_bytes` only finds a file under one of its names, and a share may leave it two.
    contents = on_disk(() => io.read("archive/{name}"))
    expect (read_file("report.csv") else "").contains(hash_of(contents))
  }

  expect names_in("rejects") == ""
}
