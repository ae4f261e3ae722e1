// Which plan a scan is compared with, and the line that it gets in the overbreak report.
import io
import vectors { vec3 }
import server/scenarios { read_file, read_file_bytes, wait, write_file }
import ../designer { Face, block, p_obj, stope_plan }
import ../engineer { hash_of, in_utf16 }
import ../logger { file_of_scan, octahedron_file }
import ../main { on_machine }
import ../report
import ../surveyor { survey_stope }
import ./site {
  drop_and_wait, names_in, on_disk, overbreak_text, p_figures, plan_figures, rewrite_in_place,
  start_intake, take_in_stope_among, volumes, with_hashes, with_plans,
}

test "a scan that a plan fits gets a line in both reports" with scenarios {
  on_machine(() => {
    write_file("plans/p.obj", p_obj)
    intake = start_intake(with_plans)
    expect overbreak_text() == ""

    drop_and_wait("a.cav", octahedron_file(3000))
    expect overbreak_text() == with_hashes("a.cav,p.obj,{p_figures}", p_obj)
    expect names_in("archive") == "a.cav" and read_file("plans/p.obj") == p_obj
    expect intake.stderr().lines()[1..] == [
      `"a.cav": 36.000 m3; 0.0% unseen; plan p.obj of 80.000 m3; `
        + `3.333 m3 overbreak; 47.333 m3 underbreak; archived as a.cav`,
    ]

    write_file("other/a.cav", octahedron_file(3000))
    _ = start_intake(drop: "other", report_file: "plain.csv")
    wait(1s)
    expect volumes() == ["a.cav 36.000"] and read_file("report.csv") == read_file("plain.csv")
  })
}

test "overbreak is a share of the plan, so it may be over 100%" with scenarios {
  on_machine(() => {
    inner = designer.file_of(designer.block(vec3(0.5, -0.5, -1.0), vec3(1.5, 0.5, 1.0)))
    write_file("plans/p.obj", inner)
    _ = start_intake(with_plans)
    drop_and_wait("a.cav", octahedron_file(3000))
    expect overbreak_text()
      == with_hashes("a.cav,p.obj,2.000,36.000,34.000,0.000,1700.0,0.0,0.0", inner)
  })
}

test "a scan that no plan fits is archived, and can be dropped again for a late one"
    with scenarios {
  on_machine(() => {
    beside = designer.block(vec3(2.0, -2.0, -2.0), vec3(6.0, 2.0, 3.0))
    write_file("plans/n.obj", designer.file_of(beside))
    intake = start_intake(with_plans)
    drop_and_wait("a.cav", octahedron_file(3000))
    expect volumes() == ["a.cav 36.000"]
      and names_in("archive") == "a.cav"
      and overbreak_text() == ""
    expect intake.stderr().lines()[1..]
      == [`"a.cav": 36.000 m3; 0.0% unseen; no plan fits; archived as a.cav`]

    for name in ["p.obj", "Q.OBJ"] { write_file("plans/{name}", p_obj) }
    drop_and_wait("a.cav", octahedron_file(3000))
    expect overbreak_text() == with_hashes("a.cav,Q.OBJ,{p_figures}", p_obj)
    expect volumes() == ["a.cav 36.000"] and names_in("archive") == "a.cav a.cav.2"
  })
}

test "a scan only gets another overbreak line for a revised plan" with scenarios {
  on_machine(() => {
    write_file("plans/p.obj", p_obj)
    intake = start_intake(with_plans)
    drop_and_wait("a.cav", octahedron_file(3000))
    saved = (read_file("over.csv") else "").replace(",", ";").replace("\n", "\r\n")
    write_file("over.csv", saved)
    drop_and_wait("b.cav", octahedron_file(3000))
    expect read_file("over.csv") == saved
    expect intake.stderr().ends_with("already in the overbreak report; archived as b.cav\n")

    // The plan keeps its size and its time.
    revised = p_obj.replace(" -2\n", " -3\n")
    rewrite_in_place("plans/p.obj", revised)
    drop_and_wait("c.cav", octahedron_file(3000))
    expect read_file("over.csv")
      == saved + with_hashes("c.cav,p.obj,96.000,36.000,2.667,62.667,2.8,65.3,0.0", revised)
    expect volumes() == ["a.cav 36.000"] and names_in("archive") == "a.cav b.cav c.cav"
  })
}

test "a scan waits while the overbreak report is in UTF-16" with scenarios {
  on_machine(() => {
    write_file("plans/p.obj", p_obj)
    intake = start_intake(with_plans)
    saved = in_utf16(report.overbreak_heading)
    write_file("over.csv", saved)
    drop_and_wait("a.cav", octahedron_file(3000))
    expect names_in("drop") == "a.cav" and read_file_bytes("over.csv") == saved
    expect intake.stderr().contains("the overbreak report; save it as CSV in UTF-8")

    write_file("over.csv", report.overbreak_heading)
    wait(33s)
    expect names_in("archive") == "a.cav" and volumes() == ["a.cav 36.000"]
    expect overbreak_text() == with_hashes("a.cav,p.obj,{p_figures}", p_obj)
  })
}

const outline = block(vec3(511_900.0, 7_249_900.0, -900.0), vec3(512_100.0, 7_250_100.0, -700.0))

test "the stope's own plan wins over a level's outline and a slot, whatever their names"
    with scenarios {
  slot = block(vec3(512_000.0, 7_250_000.0, -833.0), vec3(512_002.0, 7_250_002.0, -803.0))
  var names: List<Str> = ["a.obj", "b.obj", "c.obj"]
  names.rotate_left(each(0..3))
  if each(false, true) { names.reverse() }
  on_machine(() => {
    _ = take_in_stope_among([
      (names[0], stope_plan(east: 2.0)),
      (names[1], outline),
      (names[2], slot),
    ])
    expect plan_figures() == ["{names[0]} 24000.000 1596.961 1610.127"]
  })
}

test "an outline gets the line if no other plan fits" with scenarios {
  on_machine(() => {
    _ = take_in_stope_among([("p.obj", outline)])
    expect plan_figures() == ["p.obj 8000000.000 0.000 7976013.166"]
  })
}

// A plan with the stope's own length and height, between these two eastings.
fn slice_of_stope(west: F64, east: F64) -> List<Face> {
  block(vec3(west, 7_249_992.0, -835.0), vec3(east, 7_250_012.0, -795.0))
}

test "a plan wins over a revision that matches less, until it's removed" with scenarios {
  on_machine(() => {
    _ = take_in_stope_among([
      ("old.obj", slice_of_stope(511_990.0, 512_020.0)),
      ("new.obj", slice_of_stope(511_994.0, 512_020.0)),
    ])

    expect plan_figures() == ["old.obj 24000.000 0.245 13.411"]
    first_line = overbreak_text() else panic("it has its heading")

    on_disk(() => io.remove("plans/old.obj"))
    drop_and_wait("a", file_of_scan(survey_stope()))
    expect (overbreak_text() else "").starts_with(first_line) and volumes() == ["a 23986.834"]
    expect plan_figures() == ["old.obj 24000.000 0.245 13.411", "new.obj 20800.000 3196.590 9.756"]
  })
}

test "a void of two stopes gets one line, where the smaller counts as overbreak" with scenarios {
  on_machine(() => {
    _ = take_in_stope_among([
      ("west.obj", slice_of_stope(511_990.0, 512_006.0)),
      ("east.obj", slice_of_stope(512_006.0, 512_020.0)),
    ])

    [line] = (overbreak_text() else "").lines() else panic("there's one line")
    expect line.starts_with("a,west.obj,12800.000,23986.834,11193.164,6.330,87.4,")
  })
}

test "reports that are moved away are made again, and know nothing of earlier scans"
    with scenarios {
  on_machine(() => {
    write_file("plans/p.obj", p_obj)
    _ = start_intake(with_plans)
    drop_and_wait("a.cav", octahedron_file(3000))
    small_line = with_hashes("a.cav,p.obj,{p_figures}", p_obj)
    expect volumes() == ["a.cav 36.000"] and overbreak_text() == small_line

    for name in ["report", "over"] { on_disk(() => io.rename("./{name}.csv", "./{name}.old")) }
    drop_and_wait("b.cav", octahedron_file(2000))
    expect (read_file("report.csv") else "").starts_with(report.heading)
    smaller_line = "b.cav,p.obj,80.000,10.667,0.000,69.333,0.0,86.7,0.0,"
      + "{hash_of(octahedron_file(2000))},{hash_of(p_obj)}\n"

    expect volumes() == ["b.cav 10.667"] and overbreak_text() == smaller_line

    drop_and_wait("a.cav", octahedron_file(3000))
    expect volumes() == ["b.cav 10.667", "a.cav 36.000"]
    expect overbreak_text() == smaller_line + small_line
  })
}
