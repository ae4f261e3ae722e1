// These tests run the real main on a simulated machine. test/run.sh uses a real one.
import csv
import file_details
import io
import server/scenarios { read_file, read_file_bytes, run_command, wait, write_file }
import ./designer { p_obj, stope_plan }
import ./engineer { hash_of, in_utf16 }
import ./logger { echoless_file, file_of_scan, miscounted_file, octahedron_file, with_ranges }
import ./scan { Header, Scan }
import ./surveyor { all_rings, survey_stope }
import ./scenes/site {
  command_line, drop_and_wait, names_in, on_disk, overbreak_text, set_mode, start_intake,
  take_in_alone, volumes, with_plans,
}

// Runs the scene on a machine that starts with these files, and has the intake installed.
pub fn on_machine(files: [(Str, [u8])] = [("drop/.keep", "")], scene: fn()) {
  scenarios.run(main, autostart: false, files: files, scene)
}

test "files that were waiting are taken in at the start, and later ones as they arrive"
    with scenarios {
  on_machine(() => {
    write_file("drop/a", octahedron_file(3000))
    write_file("drop/b", miscounted_file())
    intake = start_intake()
    expect volumes() == ["a 36.000"]

    // This is well before the next sweep, so it's the watch that notices.
    write_file("drop/c", octahedron_file(6000))
    wait(100ms)
    expect volumes() == ["a 36.000", "c 288.000"]
    expect (names_in("drop"), names_in("archive"), names_in("rejects")) == ("", "a c", "b")

    intake.signal(:term)
    expect intake.wait_for_exit(1s) == 143
    expect intake.stderr().lines() == [
      `watching drop`,
      `"a": 36.000 m3; 0.0% unseen; archived as a`,
      `"b": the trailer says 4 rings, but there are 3; rejected as b`,
      `"c": 288.000 m3; 0.0% unseen; archived as c`,
    ]
  })
}

test "a scan isn't counted again after the report is saved with CR LF line ends" with scenarios {
  on_machine(() => {
    write_file("drop/a", octahedron_file(3000))
    _ = start_intake()
    saved = (read_file("report.csv") else "").replace("\n", "\r\n")
    write_file("report.csv", saved)

    write_file("drop/a", octahedron_file(3000))
    wait(1s)
    expect names_in("archive") == "a a.2" and read_file("report.csv") == saved
    expect volumes() == ["a 36.000"]
  })
}

test "a report from before unseen_percent keeps its text, and gets lines of nine cells"
    with scenarios {
  on_machine(() => {
    earlier = "file,volume_m3,min_east_m,min_north_m,min_elevation_m,"
      + "max_east_m,max_north_m,max_elevation_m,sha256,planned_m3\n"
      + "z.cav,288.000,-6.000,-6.000,-6.000,6.000,6.000,6.000,{"0".repeat(64)},280\n"

    write_file("report.csv", earlier)
    intake = start_intake()
    hash = hash_of(octahedron_file(3000))
    for archived in ["a.cav", "a.cav a.cav.2"] {
      write_file("drop/a.cav", octahedron_file(3000))
      wait(1s)
      expect names_in("archive") == archived
      expect read_file("report.csv")
        == "{earlier}a.cav,36.000,-3.000,-3.000,-3.000,3.000,3.000,3.000,{hash}\n"
    }

    expect intake.stderr().lines()[1..] == [
      `"a.cav": 36.000 m3; 0.0% unseen; archived as a.cav`,
      `"a.cav": 36.000 m3; 0.0% unseen; already in the report; archived as a.cav.2`,
    ]
  })
}

test "a scan waits while the report is in UTF-16, where its line couldn't be read" with scenarios {
  on_machine(() => {
    intake = start_intake()
    saved = in_utf16(report.heading)
    write_file("report.csv", saved)
    write_file("drop/a", octahedron_file(3000))
    wait(1s)
    expect names_in("drop") == "a" and read_file_bytes("report.csv") == saved
    expect intake.stderr().contains("save it as CSV in UTF-8")

    write_file("report.csv", report.heading)
    wait(33s)
    expect names_in("archive") == "a" and volumes() == ["a 36.000"]
  })
}

test "the log says when a scan gets no line because it has one" with scenarios {
  on_machine(() => {
    for name in ["a", "b"] { write_file("drop/{name}", octahedron_file(3000)) }
    intake = start_intake()
    wait(1s)
    expect volumes() == ["a 36.000"] and names_in("archive") == "a b"
    expect intake.stderr().lines()[1..] == [
      `"a": 36.000 m3; 0.0% unseen; archived as a`,
      `"b": 36.000 m3; 0.0% unseen; already in the report; archived as b`,
    ]
  })
}

test "the log says how much of a scan went unseen" with scenarios {
  on_machine(() => {
    scan = logger.octahedron_with(logger.ring_at(1800, [0; 4]))
    write_file("drop/a", file_of_scan(scan))
    expect start_intake().stderr().lines()[1..] == [`"a": 18.000 m3; 36.6% unseen; archived as a`]
  })
}

test "a logger may close its file between rings" with scenarios {
  on_machine(() => {
    _ = start_intake()
    for size in [0, 44, 64, 84, 104, 116] {
      expect volumes().is_empty() and names_in("rejects") == ""
      write_file("drop/a", octahedron_file(3000)[..size])
      wait(50s)
    }

    expect volumes() == ["a 36.000"]
  })
}

test "a file that never gets its trailer is rejected after the settle time" with scenarios {
  on_machine(() => {
    _ = start_intake()
    write_file("drop/a", octahedron_file(3000)[..100])
    wait(59s)
    expect names_in("drop") == "a"
    wait(4s)
    expect names_in("rejects") == "a" and read_file("report.csv") == report.heading
  })
}

test "a scan with an echo in just one ring is rejected at once, and the log says why"
    with scenarios {
  on_machine(() => {
    intake = start_intake()
    write_file("drop/a", echoless_file())
    wait(1s)
    expect names_in("rejects") == "a" and read_file("report.csv") == report.heading
    expect intake.stderr().lines()[1..]
      == [`"a": fewer than 2 of its rings have an echo; rejected as a`]
  })
}

test "a file with a temporary name is left alone until it's renamed" with scenarios {
  on_machine(() => {
    _ = start_intake()
    write_file("drop/a.cav.part", octahedron_file(3000))
    write_file("drop/B.TMP", octahedron_file(6000))
    write_file("drop/c.tmp", octahedron_file(3000)[..58])
    wait(2m)
    expect names_in("drop") == "B.TMP a.cav.part c.tmp" and volumes().is_empty()

    on_disk(() => io.rename("drop/a.cav.part", "drop/a.cav"))
    write_file("drop/d.part.cav", octahedron_file(9000))
    wait(1s)
    expect volumes() == ["a.cav 36.000", "d.part.cav 972.000"]
    expect (names_in("drop"), names_in("archive")) == ("B.TMP c.tmp", "a.cav d.part.cav")
  })
}

test "a file that can't be read holds up no others, and is tried again" with scenarios {
  on_machine(() => {
    write_file("drop/a", octahedron_file(3000))
    write_file("drop/b", octahedron_file(6000))
    set_mode("drop/a", 0)
    _ = start_intake()
    expect volumes() == ["b 288.000"]

    set_mode("drop/a", 0o644)
    wait(33s)
    expect volumes() == ["b 288.000", "a 36.000"]
  })
}

test "a second intake on the same folder refuses to start" with scenarios {
  on_machine(() => {
    _ = start_intake()
    second = run_command(command_line())
    expect second.exit_code == 1 and second.stderr.contains("another intake is watching")
  })
}

fn is_refused(options: Str, exit_code: Int, message: Str) -> Bool {
  outcome = run_command(options)
  outcome.exit_code == exit_code and outcome.stderr.contains(message)
}

test "options that can't work are refused at the start" with scenarios {
  on_machine(() => {
    write_file("drop/a", octahedron_file(3000))
    write_file("book", [0x50, 0x4b, 3, 4, 20, 0])
    expect is_refused("--drop drop --archive drop --rejects r --report f", 2, "--archive can't")
    expect is_refused("--drop drop --archive a --rejects drop/r --report f", 2, "--rejects can't")
    expect is_refused("--drop drop --archive a --rejects r --report drop/f", 2, "--report can't")
    expect is_refused("--drop drop --archive a --rejects ./a --report f", 2, "the same folder")
    expect is_refused(command_line("--settle 0s"), 2, "above zero")
    expect is_refused("--drop typo --archive a --rejects r --report f", 1, "no such file")
    expect is_refused("--drop drop --archive a --rejects r --report typo/f", 1, "no such file")
    expect is_refused("--drop drop --archive /tmp/a --rejects r --report f", 1, "folder's disk")
    expect is_refused("--drop drop --archive a --rejects r --report book", 1, "save it as CSV")
    expect names_in("drop") == "a"
  })
}

fn link(target: Path, at: Path) { on_disk(() => file_details.make_symlink(target, at)) }

test "a report that's a link to a new file in the drop folder is refused" with scenarios {
  on_machine(() => {
    link("drop/report.csv", "report.csv")
    intake = start_intake()
    expect intake.wait_for_exit(1s) == 2 and intake.stderr().contains("--report can't")
  })
}

test "no link gets a layout that can't work past the start, even if its target is yet to be made"
    with scenarios {
  on_machine(() => {
    links: List<(Str, Path)> = [
      ("rejects", "archive"),
      ("archive", "rejects"),
      ("archive", "drop/new"),
      ("rejects", "drop/new"),
      ("report.csv", "drop/new"),
    ]

    (name, target) = each(links)
    link(target, "./{name}")
    has_target = each(false, true)
    if has_target {
      write_file(
        if name == "report.csv" { "{target.display()}" } else { "{target.display()}/.keep" },
        "",
      )
    }

    write_file("drop/a", octahedron_file(3000))

    // A folder can't be made through a link, but the archive is there by the time it's linked to.
    is_dead_end = not has_target and name != "report.csv" and target.display() != "archive"
    expect start_intake().wait_for_exit(1s) == if is_dead_end { 1 } else { 2 }
    expect read_file_bytes("drop/a") == octahedron_file(3000)
  })
}

test "the intake stops if the drop folder is removed" with scenarios {
  on_machine(() => {
    intake = start_intake()
    on_disk(() => io.remove_tree("drop"))
    expect intake.wait_for_exit(5s) == 1
  })
}

test "options about plans that can't work are refused at the start" with scenarios {
  on_machine(() => {
    write_file("drop/a", octahedron_file(3000))
    write_file("plans/p.obj", p_obj)
    write_file("book", [0x50, 0x4b, 3, 4, 20, 0])
    cases: List<(Str, Int, Str)> = [
      ("--plans plans", 2, "go together"),
      ("--overbreak f", 2, "go together"),
      ("--plans drop --overbreak f", 2, "--plans can't be in"),
      ("--plans drop/new --overbreak f", 2, "--plans can't be in"),
      ("--plans plans --overbreak drop/f", 2, "--overbreak can't be in"),
      ("--plans plans --overbreak ./report.csv", 2, "the same file"),
      ("--plans plans --overbreak plans/p.obj", 2, "one of the plans"),
      ("--plans typo --overbreak f", 1, "no such file"),
      ("--plans book --overbreak f", 1, "folder"),
      ("--plans plans --overbreak typo/f", 1, "no such file"),
      ("--plans plans --overbreak book", 1, "the overbreak report; save it as CSV"),
    ]

    for (options, exit_code, message) in cases {
      expect is_refused(command_line(options), exit_code, message)
    }

    expect is_refused(command_line(with_plans, report_file: "plans/p.obj"), 2, "one of the plans")
    expect names_in("drop") == "a" and read_file("plans/p.obj") == p_obj and read_file("f") is none
  })
}

test "no link gets the overbreak report into the drop folder or onto the report" with scenarios {
  on_machine(() => {
    write_file("plans/p.obj", p_obj)
    links: List<(Str, Path)> = [
      ("over.csv", "drop/new"),
      ("over.csv", "report.csv"),
      ("report.csv", "over.csv"),
    ]

    (name, target) = each(links)
    link(target, "./{name}")
    if each(false, true) { write_file("{target.display()}", "") }
    write_file("drop/a", octahedron_file(3000))
    expect start_intake(with_plans).wait_for_exit(1s) == 2
    expect read_file_bytes("drop/a") == octahedron_file(3000)
  })
}

// Returns the file of a scan like the octahedron of 3 m, but with twelve readings in each ring.
// Each change gives a step in its middle ring, and the range there.
fn twelve_sided_file(changes: [(Int, u32)]) -> List<u8> {
  Scan { header, rings } = logger.octahedron(3000)
  var changed = rings.map(ring => logger.ring_at(ring.polar_angle, [3000; 12]))
  for (at, range) in changes { changed[1].readings[at] = range }
  logger.file_of(Header { ..header, readings_per_ring: 12 }, changed)
}

test "with --despike, a stray counts as no echo, and the log counts the strays" with scenarios {
  cases: List<(List<(Int, u32)>, Str, Str)> = [
    ([], "54.000 m3; 0.0% unseen; strays: 0", "-3.000"),
    ([(6, 400)], "54.000 m3; 5.6% unseen; strays: 1", "-2.598"),
    ([(6, 1499)], "54.000 m3; 5.6% unseen; strays: 1", "-2.598"),
    ([(6, 6001)], "54.000 m3; 5.6% unseen; strays: 1", "-2.598"),
    ([(6, 500_000)], "54.000 m3; 5.6% unseen; strays: 1", "-2.598"),
    ([(6, 1500)], "49.500 m3; 0.0% unseen; strays: 0", "-2.598"),
    ([(6, 6000)], "63.000 m3; 0.0% unseen; strays: 0", "-6.000"),
    ([(5, 400), (6, 400)], "54.000 m3; 11.1% unseen; strays: 2", "-2.598"),
    ([(5, 400), (6, 400), (7, 400)], "37.360 m3; 0.0% unseen; strays: 0", "-1.500"),
    ([(4, 0), (5, 0), (7, 0), (8, 0)], "54.000 m3; 22.2% unseen; strays: 0", "-3.000"),
    ([(4, 0), (5, 0), (6, 9000), (7, 0)], "54.000 m3; 22.2% unseen; strays: 1", "-1.500"),
  ]

  (changes, logged, west) = each(cases)
  on_machine(() => {
    expect take_in_alone(twelve_sided_file(changes), "--despike")
      == (logged, "{west},-3.000,-3.000,3.000,3.000,3.000")
  })
}

test "without --despike, dust is taken for rock" with scenarios {
  on_machine(() => {
    expect take_in_alone(twelve_sided_file([(6, 400)]), "").0 == "46.200 m3; 0.0% unseen"
  })
}

test "a ring of four readings has no strays" with scenarios {
  contents = file_of_scan(logger.octahedron_with(logger.ring_at(900, [3000, 3000, 400, 3000])))
  on_machine(() => {
    expect take_in_alone(contents, "--despike").0 == "20.400 m3; 0.0% unseen; strays: 0"
  })
}

test "a stope's own corners aren't strays, and glints don't widen its box" with scenarios {
  has_glints = each(false, true)
  scan = with_ranges(survey_stope(), (polar_angle, step) => {
    if has_glints and polar_angle == 900 and step is 90 | 180 { 500_000 } else { none }
  })

  on_machine(() => {
    (logged, box) = take_in_alone(file_of_scan(scan), "--despike")
    expect logged == "23986.834 m3; 0.0% unseen; strays: {if has_glints { 2 } else { 0 }}"
    expect box == "511990.000,7249992.000,-835.000,512020.000,7250012.000,-795.000"
  })
}

test "with --despike, dust doesn't show as underbreak" with scenarios {
  dusty = with_ranges(survey_stope(), (_, step) => if step % 20 == 10 { 400 } else { none })
  (option, logged, figures) = each(
    ("--despike", "4.9% unseen; strays: 3258; plan", "23984.753,1595.052,1610.299,6.6,6.7,4.9"),
    ("", "0.0% unseen; plan", "21587.836,1420.281,3832.445,5.9,16.0,0.0"),
  )

  on_machine(() => {
    write_file("plans/p.obj", designer.file_of(stope_plan(east: 2.0)))
    (line, _) = take_in_alone(file_of_scan(dusty), "{with_plans} {option}")
    expect line.starts_with("{figures.cut(',').0} m3; {logged}")
    cells = (overbreak_text() else "").split(',').list()
    expect cells.size == 11 and cells[..9].join(",") == "a,p.obj,24000.000,{figures}"
  })
}

test "--despike doesn't change where a file goes" with scenarios {
  on_machine(() => {
    // It needs both of its rings, and every echo in them is a stray.
    rings = [600, 1200].map(angle => logger.ring_at(u16(angle), [1, 1, 9, 9, 1, 1, 9, 9]))
    header = Header { ..logger.octahedron(1).header, readings_per_ring: 8 }
    write_file("drop/a", logger.file_of(header, rings))
    write_file("drop/b", miscounted_file())
    write_file("drop/c", echoless_file())
    intake = start_intake("--despike")
    wait(1s)
    expect (names_in("archive"), names_in("rejects")) == ("a", "b c")
    expect intake.stderr().count("strays") == 1 and intake.stderr().contains("strays: 0;")
  })
}

test "a scan that was reported without --despike keeps its line" with scenarios {
  on_machine(() => {
    write_file("drop/a", twelve_sided_file([(6, 400)]))
    start_intake().signal(:kill)
    write_file("drop/b", twelve_sided_file([(6, 400)]))
    intake = start_intake("--despike")
    wait(1s)
    expect volumes() == ["a 46.200"]
      and intake.stderr().lines()[1..]
        == [`"b": 54.000 m3; 5.6% unseen; strays: 1; already in the report; archived as b`]
  })
}

test "rings that are missing from a file count as unseen, in both reports" with scenarios {
  (polar_degrees, volume, unseen) = each(
    (all_rings.filter(angle => angle is not 61..=149), "16607.972", "54.0"),
    (all_rings.filter(angle => angle is not 91..=94), "23986.834", "0.0"),
    (all_rings.filter(angle => angle is not 91..=95), "23986.835", "3.0"),
    (all_rings.filter(angle => angle % 10 == 0), "23277.757", "0.0"),
    (all_rings.filter(angle => angle % 10 == 0 and angle != 90), "23277.750", "10.4"),
  )

  contents = file_of_scan(survey_stope(polar_degrees))
  on_machine(() => {
    write_file("plans/p.obj", designer.file_of(stope_plan(east: 2.0)))
    (line, _) = take_in_alone(contents, with_plans)
    expect line.starts_with("{volume} m3; {unseen}% unseen")
    cells = (overbreak_text() else "").split(',').list()
    expect cells.size == 11 and (cells[3], cells[8]) == (volume, unseen)
  })
}

test "a scan gets its line though an earlier file's name has its hash" with scenarios {
  hash = "c8f85ebd7b7cb54fca85c306e6b3a1290cdc38af7288b0e9c24c1697a3bd10e7"
  name = ["x", hash, "y.cav"].join(each(",", ";"))
  on_machine(() => {
    _ = start_intake()
    for _ in 0..2 {
      write_file("drop/{name}", octahedron_file(2000))
      wait(1s)
      drop_and_wait("a.cav", octahedron_file(3000))
      rows = csv.rows(read_file("report.csv") else "", ',')[1..]
      expect rows.map(cells => cells[1]) == ["10.667", "36.000"]
      expect (rows[1][0], rows[1][8]) == ("a.cav", hash)
    }

    expect names_in("archive") == "a.cav a.cav.2 {name} {name}.2"
  })
}
