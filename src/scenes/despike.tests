// What --despike leaves out, and what it leaves as it was.
import server/scenarios { read_file, wait, write_file }
import ../designer { p_obj, stope_plan }
import ../engineer { hash_of }
import ../logger { echoless_file, file_of_scan, miscounted_file, with_ranges }
import ../main { on_machine }
import ../report
import ../scan { Header, Scan }
import ../surveyor { survey_stope }
import ./site {
  drop_and_wait, names_in, overbreak_text, start_intake, take_in_alone, volumes, with_plans,
}

// Returns the file of a scan like the octahedron of 3 m, but with twelve readings in each ring.
// Each change gives a step in its middle ring, and the range there.
fn twelve_sided_file(changes: [(Int, u32)]) -> List<u8> {
  Scan { header, rings } = logger.octahedron(3000)
  var changed = rings.map(ring => logger.ring_at(ring.polar_angle, [3000; 12]))
  for (at, range) in changes { changed[1].readings[at] = range }
  logger.file_of(Header { ..header, readings_per_ring: 12 }, changed)
}

test "with --despike, a stray counts as no echo, and the log counts the strays" with scenarios {
  cases: List<(List<(Int, u32)>, Str, Str)> = [
    ([], "54.000 m3; 0.0% unseen; strays: 0", "-3.000"),
    ([(6, 400)], "54.000 m3; 5.6% unseen; strays: 1", "-2.598"),
    ([(6, 1499)], "54.000 m3; 5.6% unseen; strays: 1", "-2.598"),
    ([(6, 6001)], "54.000 m3; 5.6% unseen; strays: 1", "-2.598"),
    ([(6, 500_000)], "54.000 m3; 5.6% unseen; strays: 1", "-2.598"),
    ([(6, 1500)], "49.500 m3; 0.0% unseen; strays: 0", "-2.598"),
    ([(6, 6000)], "63.000 m3; 0.0% unseen; strays: 0", "-6.000"),
    ([(5, 400), (6, 400)], "54.000 m3; 11.1% unseen; strays: 2", "-2.598"),
    ([(5, 400), (6, 400), (7, 400)], "37.360 m3; 0.0% unseen; strays: 0", "-1.500"),
    ([(4, 0), (5, 0), (7, 0), (8, 0)], "54.000 m3; 22.2% unseen; strays: 0", "-3.000"),
    ([(4, 0), (5, 0), (6, 9000), (7, 0)], "54.000 m3; 22.2% unseen; strays: 1", "-1.500"),
  ]

  (changes, logged, west) = each(cases)
  on_machine(() => {
    expect take_in_alone(twelve_sided_file(changes), "--despike")
      == (logged, "{west},-3.000,-3.000,3.000,3.000,3.000")
  })
}

test "without --despike, dust is taken for rock" with scenarios {
  on_machine(() => {
    expect take_in_alone(twelve_sided_file([(6, 400)]), "").0 == "46.200 m3; 0.0% unseen"
  })
}

test "a ring of four readings has no strays" with scenarios {
  contents = file_of_scan(logger.octahedron_with(logger.ring_at(900, [3000, 3000, 400, 3000])))
  on_machine(() => {
    expect take_in_alone(contents, "--despike").0 == "20.400 m3; 0.0% unseen; strays: 0"
  })
}

test "a stope's own corners aren't strays, and glints don't widen its box" with scenarios {
  has_glints = each(false, true)
  scan = with_ranges(survey_stope(), (polar_angle, step) => {
    if has_glints and polar_angle == 900 and step is 90 | 180 { 500_000 } else { none }
  })

  on_machine(() => {
    (logged, box) = take_in_alone(file_of_scan(scan), "--despike")
    expect logged == "23986.834 m3; 0.0% unseen; strays: {if has_glints { 2 } else { 0 }}"
    expect box == "511990.000,7249992.000,-835.000,512020.000,7250012.000,-795.000"
  })
}

test "with --despike, dust doesn't show as underbreak" with scenarios {
  dusty = with_ranges(survey_stope(), (_, step) => if step % 20 == 10 { 400 } else { none })
  (option, logged, figures) = each(
    ("--despike", "4.9% unseen; strays: 3258; plan", "23984.753,1595.052,1610.299,6.6,6.7,4.9"),
    ("", "0.0% unseen; plan", "21587.836,1420.281,3832.445,5.9,16.0,0.0"),
  )

  on_machine(() => {
    write_file("plans/p.obj", designer.file_of(stope_plan(east: 2.0)))
    (line, _) = take_in_alone(file_of_scan(dusty), "{with_plans} {option}")
    expect line.starts_with("{figures.cut(',').0} m3; {logged}")
    cells = (overbreak_text() else "").split(',').list()
    expect cells.size == 11 and cells[..9].join(",") == "a,p.obj,24000.000,{figures}"
  })
}

test "--despike doesn't change where a file goes" with scenarios {
  on_machine(() => {
    // It needs both of its rings, and every echo in them is a stray.
    rings = [600, 1200].map(angle => logger.ring_at(u16(angle), [1, 1, 9, 9, 1, 1, 9, 9]))
    header = Header { ..logger.octahedron(1).header, readings_per_ring: 8 }
    write_file("drop/a", logger.file_of(header, rings))
    write_file("drop/b", miscounted_file())
    write_file("drop/c", echoless_file())
    intake = start_intake("--despike")
    wait(1s)
    expect (names_in("archive"), names_in("rejects")) == ("a", "b c")
    expect intake.stderr().count("strays") == 1 and intake.stderr().contains("strays: 0;")
  })
}

test "a scan that was reported without --despike keeps its line" with scenarios {
  on_machine(() => {
    write_file("drop/a", twelve_sided_file([(6, 400)]))
    start_intake().signal(:kill)
    write_file("drop/b", twelve_sided_file([(6, 400)]))
    intake = start_intake("--despike")
    wait(1s)
    expect volumes() == ["a 46.200"]
      and intake.stderr().lines()[1..]
        == [`"b": 54.000 m3; 5.6% unseen; strays: 1; already in the report; archived as b`]
  })
}

test "--despike changes a scan's figures for a new plan, or once its lines are removed"
    with scenarios {
  (dusty, commented) = (twelve_sided_file([(6, 400)]), "{p_obj}# checked\n")
  with_dust =
    "a.cav,p.obj,80.000,46.200,7.246,41.046,9.1,51.3,0.0,{hash_of(dusty)},{hash_of(p_obj)}\n"
  without_dust =
    "a.cav,p.obj,80.000,54.000,9.152,35.152,11.4,43.9,5.6,{hash_of(dusty)},{hash_of(commented)}\n"

  on_machine(() => {
    write_file("plans/p.obj", p_obj)
    first = start_intake(with_plans)
    drop_and_wait("a.cav", dusty)
    expect overbreak_text() == with_dust

    write_file("plans/p.obj", commented)
    first.signal(:term)
    expect first.wait_for_exit(1s) == 143
    _ = start_intake("{with_plans} --despike")
    drop_and_wait("a.cav", dusty)
    expect volumes() == ["a.cav 46.200"] and overbreak_text() == with_dust + without_dust

    write_file("report.csv", report.heading)
    write_file("over.csv", report.overbreak_heading)
    drop_and_wait("a.cav", dusty)
    expect volumes() == ["a.cav 54.000"] and (read_file("report.csv") else "").ends_with(",5.6\n")
    expect overbreak_text() == without_dust and names_in("archive") == "a.cav a.cav.2 a.cav.3"
  })
}
