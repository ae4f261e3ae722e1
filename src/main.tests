// These tests run the real main on a simulated machine. test/run.sh uses a real one.
import csv
import file_details
import io
import vectors { vec3 }
import server/scenarios { read_file, read_file_bytes, run_command, wait, write_file }
import ./designer { Face, block, cut, inside_out, moved, p_obj, wedge_obj }
import ./engineer { hash_of, in_utf16 }
import ./logger { echoless_file, file_of_scan, miscounted_file, octahedron_file, with_ranges }
import ./scan { Header, Scan }
import ./surveyor { all_rings, survey_stope }
import ./scenes/site {
  command_line, drop_and_wait, finish_after, names_in, on_disk, overbreak_text, p_figures,
  plan_figures, rewrite_in_place, set_mode, start_intake, take_in_alone, volumes, with_hashes,
  with_plans,
}

// Runs the scene on a machine that starts with these files, and has the intake installed.
pub fn on_machine(files: [(Str, [u8])] = [("drop/.keep", "")], scene: fn()) {
  scenarios.run(main, autostart: false, files: files, scene)
}

test "files that were waiting are taken in at the start, and later ones as they arrive"
    with scenarios {
  on_machine(() => {
    write_file("drop/a", octahedron_file(3000))
    write_file("drop/b", miscounted_file())
    intake = start_intake()
    expect volumes() == ["a 36.000"]

    // This is well before the next sweep, so it's the watch that notices.
    write_file("drop/c", octahedron_file(6000))
    wait(100ms)
    expect volumes() == ["a 36.000", "c 288.000"]
    expect (names_in("drop"), names_in("archive"), names_in("rejects")) == ("", "a c", "b")

    intake.signal(:term)
    expect intake.wait_for_exit(1s) == 143
    expect intake.stderr().lines() == [
      `watching drop`,
      `"a": 36.000 m3; 0.0% unseen; archived as a`,
      `"b": the trailer says 4 rings, but there are 3; rejected as b`,
      `"c": 288.000 m3; 0.0% unseen; archived as c`,
    ]
  })
}

test "a scan isn't counted again after the report is saved with CR LF line ends" with scenarios {
  on_machine(() => {
    write_file("drop/a", octahedron_file(3000))
    _ = start_intake()
    saved = (read_file("report.csv") else "").replace("\n", "\r\n")
    write_file("report.csv", saved)

    write_file("drop/a", octahedron_file(3000))
    wait(1s)
    expect names_in("archive") == "a a.2" and read_file("report.csv") == saved
    expect volumes() == ["a 36.000"]
  })
}

test "a report from before unseen_percent keeps its text, and gets lines of nine cells"
    with scenarios {
  on_machine(() => {
    earlier = "file,volume_m3,min_east_m,min_north_m,min_elevation_m,"
      + "max_east_m,max_north_m,max_elevation_m,sha256,planned_m3\n"
      + "z.cav,288.000,-6.000,-6.000,-6.000,6.000,6.000,6.000,{"0".repeat(64)},280\n"

    write_file("report.csv", earlier)
    intake = start_intake()
    hash = hash_of(octahedron_file(3000))
    for archived in ["a.cav", "a.cav a.cav.2"] {
      write_file("drop/a.cav", octahedron_file(3000))
      wait(1s)
      expect names_in("archive") == archived
      expect read_file("report.csv")
        == "{earlier}a.cav,36.000,-3.000,-3.000,-3.000,3.000,3.000,3.000,{hash}\n"
    }

    expect intake.stderr().lines()[1..] == [
      `"a.cav": 36.000 m3; 0.0% unseen; archived as a.cav`,
      `"a.cav": 36.000 m3; 0.0% unseen; already in the report; archived as a.cav.2`,
    ]
  })
}

test "a scan waits while the report is in UTF-16, where its line couldn't be read" with scenarios {
  on_machine(() => {
    intake = start_intake()
    saved = in_utf16(report.heading)
    write_file("report.csv", saved)
    write_file("drop/a", octahedron_file(3000))
    wait(1s)
    expect names_in("drop") == "a" and read_file_bytes("report.csv") == saved
    expect intake.stderr().contains("save it as CSV in UTF-8")

    write_file("report.csv", report.heading)
    wait(33s)
    expect names_in("archive") == "a" and volumes() == ["a 36.000"]
  })
}

test "the log says when a scan gets no line because it has one" with scenarios {
  on_machine(() => {
    for name in ["a", "b"] { write_file("drop/{name}", octahedron_file(3000)) }
    intake = start_intake()
    wait(1s)
    expect volumes() == ["a 36.000"] and names_in("archive") == "a b"
    expect intake.stderr().lines()[1..] == [
      `"a": 36.000 m3; 0.0% unseen; archived as a`,
      `"b": 36.000 m3; 0.0% unseen; already in the report; archived as b`,
    ]
  })
}

test "the log says how much of a scan went unseen" with scenarios {
  on_machine(() => {
    scan = logger.octahedron_with(logger.ring_at(1800, [0; 4]))
    write_file("drop/a", file_of_scan(scan))
    expect start_intake().stderr().lines()[1..] == [`"a": 18.000 m3; 36.6% unseen; archived as a`]
  })
}

test "a logger may close its file between rings" with scenarios {
  on_machine(() => {
    _ = start_intake()
    for size in [0, 44, 64, 84, 104, 116] {
      expect volumes().is_empty() and names_in("rejects") == ""
      write_file("drop/a", octahedron_file(3000)[..size])
      wait(50s)
    }

    expect volumes() == ["a 36.000"]
  })
}

test "a file that never gets its trailer is rejected after the settle time" with scenarios {
  on_machine(() => {
    _ = start_intake()
    write_file("drop/a", octahedron_file(3000)[..100])
    wait(59s)
    expect names_in("drop") == "a"
    wait(4s)
    expect names_in("rejects") == "a" and read_file("report.csv") == report.heading
  })
}

test "a scan with an echo in just one ring is rejected at once, and the log says why"
    with scenarios {
  on_machine(() => {
    intake = start_intake()
    write_file("drop/a", echoless_file())
    wait(1s)
    expect names_in("rejects") == "a" and read_file("report.csv") == report.heading
    expect intake.stderr().lines()[1..]
      == [`"a": fewer than 2 of its rings have an echo; rejected as a`]
  })
}

test "a file with a temporary name is left alone until it's renamed" with scenarios {
  on_machine(() => {
    _ = start_intake()
    write_file("drop/a.cav.part", octahedron_file(3000))
    write_file("drop/B.TMP", octahedron_file(6000))
    write_file("drop/c.tmp", octahedron_file(3000)[..58])
    wait(2m)
    expect names_in("drop") == "B.TMP a.cav.part c.tmp" and volumes().is_empty()

    on_disk(() => io.rename("drop/a.cav.part", "drop/a.cav"))
    write_file("drop/d.part.cav", octahedron_file(9000))
    wait(1s)
    expect volumes() == ["a.cav 36.000", "d.part.cav 972.000"]
    expect (names_in("drop"), names_in("archive")) == ("B.TMP c.tmp", "a.cav d.part.cav")
  })
}

test "a file that can't be read holds up no others, and is tried again" with scenarios {
  on_machine(() => {
    write_file("drop/a", octahedron_file(3000))
    write_file("drop/b", octahedron_file(6000))
    set_mode("drop/a", 0)
    _ = start_intake()
    expect volumes() == ["b 288.000"]

    set_mode("drop/a", 0o644)
    wait(33s)
    expect volumes() == ["b 288.000", "a 36.000"]
  })
}

test "a second intake on the same folder refuses to start" with scenarios {
  on_machine(() => {
    _ = start_intake()
    second = run_command(command_line())
    expect second.exit_code == 1 and second.stderr.contains("another intake is watching")
  })
}

fn is_refused(options: Str, exit_code: Int, message: Str) -> Bool {
  outcome = run_command(options)
  outcome.exit_code == exit_code and outcome.stderr.contains(message)
}

test "options that can't work are refused at the start" with scenarios {
  on_machine(() => {
    write_file("drop/a", octahedron_file(3000))
    write_file("book", [0x50, 0x4b, 3, 4, 20, 0])
    expect is_refused("--drop drop --archive drop --rejects r --report f", 2, "--archive can't")
    expect is_refused("--drop drop --archive a --rejects drop/r --report f", 2, "--rejects can't")
    expect is_refused("--drop drop --archive a --rejects r --report drop/f", 2, "--report can't")
    expect is_refused("--drop drop --archive a --rejects ./a --report f", 2, "the same folder")
    expect is_refused(command_line("--settle 0s"), 2, "above zero")
    expect is_refused("--drop typo --archive a --rejects r --report f", 1, "no such file")
    expect is_refused("--drop drop --archive a --rejects r --report typo/f", 1, "no such file")
    expect is_refused("--drop drop --archive /tmp/a --rejects r --report f", 1, "folder's disk")
    expect is_refused("--drop drop --archive a --rejects r --report book", 1, "save it as CSV")
    expect names_in("drop") == "a"
  })
}

fn link(target: Path, at: Path) { on_disk(() => file_details.make_symlink(target, at)) }

test "a report that's a link to a new file in the drop folder is refused" with scenarios {
  on_machine(() => {
    link("drop/report.csv", "report.csv")
    intake = start_intake()
    expect intake.wait_for_exit(1s) == 2 and intake.stderr().contains("--report can't")
  })
}

test "no link gets a layout that can't work past the start, even if its target is yet to be made"
    with scenarios {
  on_machine(() => {
    links: List<(Str, Path)> = [
      ("rejects", "archive"),
      ("archive", "rejects"),
      ("archive", "drop/new"),
      ("rejects", "drop/new"),
      ("report.csv", "drop/new"),
    ]

    (name, target) = each(links)
    link(target, "./{name}")
    has_target = each(false, true)
    if has_target {
      write_file(
        if name == "report.csv" { "{target.display()}" } else { "{target.display()}/.keep" },
        "",
      )
    }

    write_file("drop/a", octahedron_file(3000))

    // A folder can't be made through a link, but the archive is there by the time it's linked to.
    is_dead_end = not has_target and name != "report.csv" and target.display() != "archive"
    expect start_intake().wait_for_exit(1s) == if is_dead_end { 1 } else { 2 }
    expect read_file_bytes("drop/a") == octahedron_file(3000)
  })
}

test "the intake stops if the drop folder is removed" with scenarios {
  on_machine(() => {
    intake = start_intake()
    on_disk(() => io.remove_tree("drop"))
    expect intake.wait_for_exit(5s) == 1
  })
}

test "a scan that a plan fits gets a line in both reports" with scenarios {
  on_machine(() => {
    write_file("plans/p.obj", p_obj)
    intake = start_intake(with_plans)
    expect overbreak_text() == ""

    drop_and_wait("a.cav", octahedron_file(3000))
    expect overbreak_text() == with_hashes("a.cav,p.obj,{p_figures}", p_obj)
    expect names_in("archive") == "a.cav" and read_file("plans/p.obj") == p_obj
    expect intake.stderr().lines()[1..] == [
      `"a.cav": 36.000 m3; 0.0% unseen; plan p.obj of 80.000 m3; `
        + `3.333 m3 overbreak; 47.333 m3 underbreak; archived as a.cav`,
    ]

    write_file("other/a.cav", octahedron_file(3000))
    _ = start_intake(drop: "other", report_file: "plain.csv")
    wait(1s)
    expect volumes() == ["a.cav 36.000"] and read_file("report.csv") == read_file("plain.csv")
  })
}

test "overbreak is a share of the plan, so it may be over 100%" with scenarios {
  on_machine(() => {
    inner = designer.file_of(designer.block(vec3(0.5, -0.5, -1.0), vec3(1.5, 0.5, 1.0)))
    write_file("plans/p.obj", inner)
    _ = start_intake(with_plans)
    drop_and_wait("a.cav", octahedron_file(3000))
    expect overbreak_text()
      == with_hashes("a.cav,p.obj,2.000,36.000,34.000,0.000,1700.0,0.0,0.0", inner)
  })
}

test "a scan that no plan fits is archived, and can be dropped again for a late one"
    with scenarios {
  on_machine(() => {
    beside = designer.block(vec3(2.0, -2.0, -2.0), vec3(6.0, 2.0, 3.0))
    write_file("plans/n.obj", designer.file_of(beside))
    intake = start_intake(with_plans)
    drop_and_wait("a.cav", octahedron_file(3000))
    expect volumes() == ["a.cav 36.000"]
      and names_in("archive") == "a.cav"
      and overbreak_text() == ""
    expect intake.stderr().lines()[1..]
      == [`"a.cav": 36.000 m3; 0.0% unseen; no plan fits; archived as a.cav`]

    for name in ["p.obj", "Q.OBJ"] { write_file("plans/{name}", p_obj) }
    drop_and_wait("a.cav", octahedron_file(3000))
    expect overbreak_text() == with_hashes("a.cav,Q.OBJ,{p_figures}", p_obj)
    expect volumes() == ["a.cav 36.000"] and names_in("archive") == "a.cav a.cav.2"
  })
}

test "a scan only gets another overbreak line for a revised plan" with scenarios {
  on_machine(() => {
    write_file("plans/p.obj", p_obj)
    intake = start_intake(with_plans)
    drop_and_wait("a.cav", octahedron_file(3000))
    saved = (read_file("over.csv") else "").replace(",", ";").replace("\n", "\r\n")
    write_file("over.csv", saved)
    drop_and_wait("b.cav", octahedron_file(3000))
    expect read_file("over.csv") == saved
    expect intake.stderr().ends_with("already in the overbreak report; archived as b.cav\n")

    // The plan keeps its size and its time.
    revised = p_obj.replace(" -2\n", " -3\n")
    rewrite_in_place("plans/p.obj", revised)
    drop_and_wait("c.cav", octahedron_file(3000))
    expect read_file("over.csv")
      == saved + with_hashes("c.cav,p.obj,96.000,36.000,2.667,62.667,2.8,65.3,0.0", revised)
    expect volumes() == ["a.cav 36.000"] and names_in("archive") == "a.cav b.cav c.cav"
  })
}

test "spoiled plans are skipped, and a damaged scan adds nothing to either report" with scenarios {
  on_machine(() => {
    write_file("plans/p.obj", p_obj)
    write_file("plans/notes.txt", "v nan")
    write_file("plans/a.obj", p_obj.replace("f 4 1 5 8", ""))
    write_file("plans/b.obj", p_obj.replace("f 4 1 5 8", "f 8 5 1 4"))
    write_file("plans/c.obj", p_obj.replace("f 4 1 5 8", "f 4 1 5 9"))
    write_file("plans/d.obj", p_obj.replace("v 2 2 3", "v nan 2 3"))
    intake = start_intake(with_plans)
    drop_and_wait("a.cav", octahedron_file(3000))
    expect intake.stderr().lines()[1..5].map(line => line.trim_suffix("; skipped as a plan")) == [
      `"a.obj": it isn't closed, as no face goes back from corner 4 to 1`,
      `"b.obj": it isn't closed, as two faces go from corner 8 to 5`,
      `"c.obj": the face on line 15 needs three or more numbers of earlier corners`,
      `"d.obj": the corner on line 8 needs three numbers within a billion of zero`,
    ]

    write_file("drop/b.cav", miscounted_file())
    wait(1s)
    expect names_in("rejects") == "b.cav" and not intake.stderr().contains("notes.txt")
    expect volumes() == ["a.cav 36.000"]
      and overbreak_text() == with_hashes("a.cav,p.obj,{p_figures}", p_obj)
  })
}

test "a plan whose faces narrow to a ridge is used, so long as it's closed" with scenarios {
  on_machine(() => {
    write_file("plans/open.obj", wedge_obj.replace("f 4 1 5 8\n", ""))
    write_file("plans/w.obj", wedge_obj)
    intake = start_intake("{with_plans} {each("", "--despike")}")
    drop_and_wait("a.cav", octahedron_file(3000))
    expect overbreak_text()
      == with_hashes("a.cav,w.obj,40.000,36.000,11.257,15.257,28.1,38.1,0.0", wedge_obj)
    expect intake.stderr().lines()[1]
      == `"open.obj": it isn't closed, as no face goes back from corner 4 to 1; skipped as a plan`
  })
}

test "options about plans that can't work are refused at the start" with scenarios {
  on_machine(() => {
    write_file("drop/a", octahedron_file(3000))
    write_file("plans/p.obj", p_obj)
    write_file("book", [0x50, 0x4b, 3, 4, 20, 0])
    cases: List<(Str, Int, Str)> = [
      ("--plans plans", 2, "go together"),
      ("--overbreak f", 2, "go together"),
      ("--plans drop --overbreak f", 2, "--plans can't be in"),
      ("--plans drop/new --overbreak f", 2, "--plans can't be in"),
      ("--plans plans --overbreak drop/f", 2, "--overbreak can't be in"),
      ("--plans plans --overbreak ./report.csv", 2, "the same file"),
      ("--plans plans --overbreak plans/p.obj", 2, "one of the plans"),
      ("--plans typo --overbreak f", 1, "no such file"),
      ("--plans book --overbreak f", 1, "folder"),
      ("--plans plans --overbreak typo/f", 1, "no such file"),
      ("--plans plans --overbreak book", 1, "the overbreak report; save it as CSV"),
    ]

    for (options, exit_code, message) in cases {
      expect is_refused(command_line(options), exit_code, message)
    }

    expect is_refused(command_line(with_plans, report_file: "plans/p.obj"), 2, "one of the plans")
    expect names_in("drop") == "a" and read_file("plans/p.obj") == p_obj and read_file("f") is none
  })
}

test "no link gets the overbreak report into the drop folder or onto the report" with scenarios {
  on_machine(() => {
    write_file("plans/p.obj", p_obj)
    links: List<(Str, Path)> = [
      ("over.csv", "drop/new"),
      ("over.csv", "report.csv"),
      ("report.csv", "over.csv"),
    ]

    (name, target) = each(links)
    link(target, "./{name}")
    if each(false, true) { write_file("{target.display()}", "") }
    write_file("drop/a", octahedron_file(3000))
    expect start_intake(with_plans).wait_for_exit(1s) == 2
    expect read_file_bytes("drop/a") == octahedron_file(3000)
  })
}

test "a scan waits while the overbreak report is in UTF-16" with scenarios {
  on_machine(() => {
    write_file("plans/p.obj", p_obj)
    intake = start_intake(with_plans)
    saved = in_utf16(report.overbreak_heading)
    write_file("over.csv", saved)
    drop_and_wait("a.cav", octahedron_file(3000))
    expect names_in("drop") == "a.cav" and read_file_bytes("over.csv") == saved
    expect intake.stderr().contains("the overbreak report; save it as CSV in UTF-8")

    write_file("over.csv", report.overbreak_heading)
    wait(33s)
    expect names_in("archive") == "a.cav" and volumes() == ["a.cav 36.000"]
    expect overbreak_text() == with_hashes("a.cav,p.obj,{p_figures}", p_obj)
  })
}

test "a scan waits while any plan or their folder can't be read" with scenarios {
  on_machine(() => {
    write_file("plans/p.obj", p_obj)
    write_file("plans/far.obj", designer.file_of(designer.cube(50.0, 60.0)))
    _ = start_intake(with_plans)
    paths: List<Path> = ["plans", "plans/p.obj", "plans/far.obj"]
    path = each(paths)
    set_mode(path, 0)
    drop_and_wait("a.cav", octahedron_file(3000))
    expect names_in("drop") == "a.cav" and overbreak_text() == ""

    set_mode(path, 0o755)
    wait(33s)
    expect names_in("archive") == "a.cav" and volumes() == ["a.cav 36.000"]
    expect overbreak_text() == with_hashes("a.cav,p.obj,{p_figures}", p_obj)
  })
}

// Returns the file of a scan like the octahedron of 3 m, but with twelve readings in each ring.
// Each change gives a step in its middle ring, and the range there.
fn twelve_sided_file(changes: [(Int, u32)]) -> List<u8> {
  Scan { header, rings } = logger.octahedron(3000)
  var changed = rings.map(ring => logger.ring_at(ring.polar_angle, [3000; 12]))
  for (at, range) in changes { changed[1].readings[at] = range }
  logger.file_of(Header { ..header, readings_per_ring: 12 }, changed)
}

// It's 2 m east of where the stope broke.
const stope_plan = designer.stope_plan(east: 2.0)

test "with --despike, a stray counts as no echo, and the log counts the strays" with scenarios {
  cases: List<(List<(Int, u32)>, Str, Str)> = [
    ([], "54.000 m3; 0.0% unseen; strays: 0", "-3.000"),
    ([(6, 400)], "54.000 m3; 5.6% unseen; strays: 1", "-2.598"),
    ([(6, 1499)], "54.000 m3; 5.6% unseen; strays: 1", "-2.598"),
    ([(6, 6001)], "54.000 m3; 5.6% unseen; strays: 1", "-2.598"),
    ([(6, 500_000)], "54.000 m3; 5.6% unseen; strays: 1", "-2.598"),
    ([(6, 1500)], "49.500 m3; 0.0% unseen; strays: 0", "-2.598"),
    ([(6, 6000)], "63.000 m3; 0.0% unseen; strays: 0", "-6.000"),
    ([(5, 400), (6, 400)], "54.000 m3; 11.1% unseen; strays: 2", "-2.598"),
    ([(5, 400), (6, 400), (7, 400)], "37.360 m3; 0.0% unseen; strays: 0", "-1.500"),
    ([(4, 0), (5, 0), (7, 0), (8, 0)], "54.000 m3; 22.2% unseen; strays: 0", "-3.000"),
    ([(4, 0), (5, 0), (6, 9000), (7, 0)], "54.000 m3; 22.2% unseen; strays: 1", "-1.500"),
  ]

  (changes, logged, west) = each(cases)
  on_machine(() => {
    expect take_in_alone(twelve_sided_file(changes), "--despike")
      == (logged, "{west},-3.000,-3.000,3.000,3.000,3.000")
  })
}

test "without --despike, dust is taken for rock" with scenarios {
  on_machine(() => {
    expect take_in_alone(twelve_sided_file([(6, 400)]), "").0 == "46.200 m3; 0.0% unseen"
  })
}

test "a ring of four readings has no strays" with scenarios {
  contents = file_of_scan(logger.octahedron_with(logger.ring_at(900, [3000, 3000, 400, 3000])))
  on_machine(() => {
    expect take_in_alone(contents, "--despike").0 == "20.400 m3; 0.0% unseen; strays: 0"
  })
}

test "a stope's own corners aren't strays, and glints don't widen its box" with scenarios {
  has_glints = each(false, true)
  scan = with_ranges(survey_stope(), (polar_angle, step) => {
    if has_glints and polar_angle == 900 and step is 90 | 180 { 500_000 } else { none }
  })

  on_machine(() => {
    (logged, box) = take_in_alone(file_of_scan(scan), "--despike")
    expect logged == "23986.834 m3; 0.0% unseen; strays: {if has_glints { 2 } else { 0 }}"
    expect box == "511990.000,7249992.000,-835.000,512020.000,7250012.000,-795.000"
  })
}

test "with --despike, dust doesn't show as underbreak" with scenarios {
  dusty = with_ranges(survey_stope(), (_, step) => if step % 20 == 10 { 400 } else { none })
  (option, logged, figures) = each(
    ("--despike", "4.9% unseen; strays: 3258; plan", "23984.753,1595.052,1610.299,6.6,6.7,4.9"),
    ("", "0.0% unseen; plan", "21587.836,1420.281,3832.445,5.9,16.0,0.0"),
  )

  on_machine(() => {
    write_file("plans/p.obj", designer.file_of(stope_plan))
    (line, _) = take_in_alone(file_of_scan(dusty), "{with_plans} {option}")
    expect line.starts_with("{figures.cut(',').0} m3; {logged}")
    cells = (overbreak_text() else "").split(',').list()
    expect cells.size == 11 and cells[..9].join(",") == "a,p.obj,24000.000,{figures}"
  })
}

test "--despike doesn't change where a file goes" with scenarios {
  on_machine(() => {
    // It needs both of its rings, and every echo in them is a stray.
    rings = [600, 1200].map(angle => logger.ring_at(u16(angle), [1, 1, 9, 9, 1, 1, 9, 9]))
    header = Header { ..logger.octahedron(1).header, readings_per_ring: 8 }
    write_file("drop/a", logger.file_of(header, rings))
    write_file("drop/b", miscounted_file())
    write_file("drop/c", echoless_file())
    intake = start_intake("--despike")
    wait(1s)
    expect (names_in("archive"), names_in("rejects")) == ("a", "b c")
    expect intake.stderr().count("strays") == 1 and intake.stderr().contains("strays: 0;")
  })
}

test "a scan that was reported without --despike keeps its line" with scenarios {
  on_machine(() => {
    write_file("drop/a", twelve_sided_file([(6, 400)]))
    start_intake().signal(:kill)
    write_file("drop/b", twelve_sided_file([(6, 400)]))
    intake = start_intake("--despike")
    wait(1s)
    expect volumes() == ["a 46.200"]
      and intake.stderr().lines()[1..]
        == [`"b": 54.000 m3; 5.6% unseen; strays: 1; already in the report; archived as b`]
  })
}

// Takes in the stope's scan, and returns the log.
fn take_in_stope_among(plans: [(Str, List<Face>)]) -> Text {
  for (name, faces) in plans { write_file("plans/{name}", designer.file_of(faces)) }
  write_file("drop/a", file_of_scan(survey_stope()))
  intake = start_intake(with_plans)
  wait(1s)
  expect volumes() == ["a 23986.834"] and names_in("archive") == "a"
  intake.stderr()
}

fn expect_used(faces: [Face], figures: Str) {
  _ = take_in_stope_among([("p.obj", copy faces)])
  expect plan_figures() == ["p.obj {figures}"]
}

fn expect_skipped(faces: [Face], overlapping: Str) {
  log = take_in_stope_among([("p.obj", copy faces)])
  expect plan_figures().is_empty()
  expect log.lines()[1..] == [
    "\"p.obj\": two of its {overlapping} share more than 1 m3; skipped as a plan",
    `"a": 23986.834 m3; 0.0% unseen; no plan fits; archived as a`,
  ]
}

test "a plan that holds the stope twice is skipped" with scenarios {
  faces = each(
    stope_plan + cut(stope_plan, 2),
    cut(stope_plan, 2) + cut(stope_plan, 5),
    stope_plan + moved(stope_plan, 0.1, 0.1, 0.1),
  )

  on_machine(() => expect_skipped(faces, "solid pieces"))
}

fn with_drift_to(east: F64) -> List<Face> {
  stope_plan + block(vec3(511_980.0, 7_250_000.0, -830.0), vec3(east, 7_250_005.0, -825.0))
}

test "a drift may touch the stope, or share up to 1 m3 with it" with scenarios {
  (east, figures) = each(
    (511_992.0, "24300.000 1546.961 1860.128"),
    (511_992.02, "24300.500 1546.461 1860.128"),
    (511_992.04, "24301.000 1545.961 1860.128"),
  )

  on_machine(() => expect_used(with_drift_to(east), figures))
}

test "a plan with a drift that runs further into the stope is skipped" with scenarios {
  faces = with_drift_to(each(511_992.0401, 511_992.08, 512_010.0))
  on_machine(() => expect_skipped(faces, "solid pieces"))
}

const hollow =
  inside_out(block(vec3(512_002.0, 7_250_002.0, -820.0), vec3(512_006.0, 7_250_006.0, -810.0)))

test "a plan may have a hollow, and a solid piece inside that" with scenarios {
  inner = block(vec3(512_003.0, 7_250_003.0, -818.0), vec3(512_005.0, 7_250_005.0, -812.0))
  (faces, figures) = each(
    (stope_plan + hollow, "23840.000 1756.961 1610.127"),
    (stope_plan + hollow + inner, "23864.000 1732.961 1610.127"),
  )

  on_machine(() => expect_used(faces, figures))
}

test "a plan whose hollows overlap is skipped" with scenarios {
  on_machine(() => expect_skipped(stope_plan + hollow + moved(hollow, 2.0, 0.0, 0.0), "hollows"))
}

test "a scan waits while a plan is still being copied" with scenarios {
  first = moved(stope_plan, 9.0, 0.0, 0.0)
  whole = designer.file_of(first + moved(first, -31.0, 0.0, 0.0))
  (face_count, has_older, line) = each(
    (6, false, "p.obj 48000.000 800.027 24813.194"),
    (2, true, "older.obj 24000.000 1596.961 1610.127"),
  )

  on_machine(() => {
    write_file("plans/p.obj", designer.file_of(first[..face_count]))
    if has_older { write_file("plans/older.obj", designer.file_of(stope_plan)) }
    intake = start_intake(with_plans)
    finish_after("plans/p.obj", whole, () => {
      write_file("drop/a", file_of_scan(survey_stope()))
      wait(35s)
      expect volumes() == ["a 23986.834"] and names_in("drop") == "a" and plan_figures() == []
      expect intake.stderr().lines()[1]
        == `"a": plan p.obj is still being written; trying again in 30s`
    })

    wait(35s)
    expect volumes() == ["a 23986.834"] and names_in("archive") == "a" and plan_figures() == [line]
  })
}

test "rings that are missing from a file count as unseen, in both reports" with scenarios {
  (polar_degrees, volume, unseen) = each(
    (all_rings.filter(angle => angle is not 61..=149), "16607.972", "54.0"),
    (all_rings.filter(angle => angle is not 91..=94), "23986.834", "0.0"),
    (all_rings.filter(angle => angle is not 91..=95), "23986.835", "3.0"),
    (all_rings.filter(angle => angle % 10 == 0), "23277.757", "0.0"),
    (all_rings.filter(angle => angle % 10 == 0 and angle != 90), "23277.750", "10.4"),
  )

  contents = file_of_scan(survey_stope(polar_degrees))
  on_machine(() => {
    write_file("plans/p.obj", designer.file_of(stope_plan))
    (line, _) = take_in_alone(contents, with_plans)
    expect line.starts_with("{volume} m3; {unseen}% unseen")
    cells = (overbreak_text() else "").split(',').list()
    expect cells.size == 11 and (cells[3], cells[8]) == (volume, unseen)
  })
}

const outline = block(vec3(511_900.0, 7_249_900.0, -900.0), vec3(512_100.0, 7_250_100.0, -700.0))

test "the stope's own plan wins over a level's outline and a slot, whatever their names"
    with scenarios {
  slot = block(vec3(512_000.0, 7_250_000.0, -833.0), vec3(512_002.0, 7_250_002.0, -803.0))
  var names: List<Str> = ["a.obj", "b.obj", "c.obj"]
  names.rotate_left(each(0..3))
  if each(false, true) { names.reverse() }
  on_machine(() => {
    _ = take_in_stope_among([(names[0], stope_plan), (names[1], outline), (names[2], slot)])
    expect plan_figures() == ["{names[0]} 24000.000 1596.961 1610.127"]
  })
}

test "an outline gets the line if no other plan fits" with scenarios {
  on_machine(() => expect_used(outline, "8000000.000 0.000 7976013.166"))
}

test "a scan gets its line though an earlier file's name has its hash" with scenarios {
  hash = "c8f85ebd7b7cb54fca85c306e6b3a1290cdc38af7288b0e9c24c1697a3bd10e7"
  name = ["x", hash, "y.cav"].join(each(",", ";"))
  on_machine(() => {
    _ = start_intake()
    for _ in 0..2 {
      write_file("drop/{name}", octahedron_file(2000))
      wait(1s)
      drop_and_wait("a.cav", octahedron_file(3000))
      rows = csv.rows(read_file("report.csv") else "", ',')[1..]
      expect rows.map(cells => cells[1]) == ["10.667", "36.000"]
      expect (rows[1][0], rows[1][8]) == ("a.cav", hash)
    }

    expect names_in("archive") == "a.cav a.cav.2 {name} {name}.2"
  })
}
