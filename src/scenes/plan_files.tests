// Which files in the folder of plans are used, which are skipped, and when a scan waits for one.
import vectors { vec3 }
import server/scenarios { wait, write_file }
import ../designer { Face, block, cut, inside_out, moved, p_obj, stope_plan, wedge_obj }
import ../logger { file_of_scan, miscounted_file, octahedron_file }
import ../main { on_machine }
import ../surveyor { survey_stope }
import ./site {
  drop_and_wait, finish_after, names_in, overbreak_text, p_figures, plan_figures, set_mode,
  start_intake, take_in_stope_among, volumes, with_hashes, with_plans,
}

const planned = stope_plan(east: 2.0)

test "spoiled plans are skipped, and a damaged scan adds nothing to either report" with scenarios {
  on_machine(() => {
    write_file("plans/p.obj", p_obj)
    write_file("plans/notes.txt", "v nan")
    write_file("plans/a.obj", p_obj.replace("f 4 1 5 8", ""))
    write_file("plans/b.obj", p_obj.replace("f 4 1 5 8", "f 8 5 1 4"))
    write_file("plans/c.obj", p_obj.replace("f 4 1 5 8", "f 4 1 5 9"))
    write_file("plans/d.obj", p_obj.replace("v 2 2 3", "v nan 2 3"))
    intake = start_intake(with_plans)
    drop_and_wait("a.cav", octahedron_file(3000))
    expect intake.stderr().lines()[1..5].map(line => line.trim_suffix("; skipped as a plan")) == [
      `"a.obj": it isn't closed, as no face goes back from corner 4 to 1`,
      `"b.obj": it isn't closed, as two faces go from corner 8 to 5`,
      `"c.obj": the face on line 15 needs three or more numbers of earlier corners`,
      `"d.obj": the corner on line 8 needs three numbers within a billion of zero`,
    ]

    write_file("drop/b.cav", miscounted_file())
    wait(1s)
    expect names_in("rejects") == "b.cav" and not intake.stderr().contains("notes.txt")
    expect volumes() == ["a.cav 36.000"]
      and overbreak_text() == with_hashes("a.cav,p.obj,{p_figures}", p_obj)
  })
}

test "a skipped plan is logged for each scan, and not for a damaged file" with scenarios {
  on_machine(() => {
    write_file("plans/p.obj", p_obj)
    write_file("plans/empty.obj", "")
    intake = start_intake(with_plans)
    drop_and_wait("a.cav", octahedron_file(3000))
    drop_and_wait("b.cav", miscounted_file())
    drop_and_wait("c.cav", octahedron_file(2000))
    drop_and_wait("b.cav", miscounted_file())

    skipped = `"empty.obj": it's under 1 m3; skipped as a plan`
    expect intake.stderr().lines()[1..] == [
      skipped,
      `"a.cav": 36.000 m3; 0.0% unseen; plan p.obj of 80.000 m3; `
        + `3.333 m3 overbreak; 47.333 m3 underbreak; archived as a.cav`,
      `"b.cav": the trailer says 4 rings, but there are 3; rejected as b.cav`,
      skipped,
      `"c.cav": 10.667 m3; 0.0% unseen; plan p.obj of 80.000 m3; `
        + `0.000 m3 overbreak; 69.333 m3 underbreak; archived as c.cav`,
      `"b.cav": the trailer says 4 rings, but there are 3; rejected as b.cav.2`,
    ]

    expect volumes() == ["a.cav 36.000", "c.cav 10.667"] and names_in("rejects") == "b.cav b.cav.2"
    expect plan_figures() == ["p.obj 80.000 3.333 47.333", "p.obj 80.000 0.000 69.333"]
  })
}

test "a plan whose faces narrow to a ridge is used, so long as it's closed" with scenarios {
  on_machine(() => {
    write_file("plans/open.obj", wedge_obj.replace("f 4 1 5 8\n", ""))
    write_file("plans/w.obj", wedge_obj)
    intake = start_intake("{with_plans} {each("", "--despike")}")
    drop_and_wait("a.cav", octahedron_file(3000))
    expect overbreak_text()
      == with_hashes("a.cav,w.obj,40.000,36.000,11.257,15.257,28.1,38.1,0.0", wedge_obj)
    expect intake.stderr().lines()[1]
      == `"open.obj": it isn't closed, as no face goes back from corner 4 to 1; skipped as a plan`
  })
}

test "a scan waits while any plan or their folder can't be read" with scenarios {
  on_machine(() => {
    write_file("plans/p.obj", p_obj)
    write_file("plans/far.obj", designer.file_of(designer.cube(50.0, 60.0)))
    _ = start_intake(with_plans)
    paths: List<Path> = ["plans", "plans/p.obj", "plans/far.obj"]
    path = each(paths)
    set_mode(path, 0)
    drop_and_wait("a.cav", octahedron_file(3000))
    expect names_in("drop") == "a.cav" and overbreak_text() == ""

    set_mode(path, 0o755)
    wait(33s)
    expect names_in("archive") == "a.cav" and volumes() == ["a.cav 36.000"]
    expect overbreak_text() == with_hashes("a.cav,p.obj,{p_figures}", p_obj)
  })
}

test "a scan waits while a plan is still being copied" with scenarios {
  first = moved(planned, 9.0, 0.0, 0.0)
  whole = designer.file_of(first + moved(first, -31.0, 0.0, 0.0))
  (face_count, has_older, line) = each(
    (6, false, "p.obj 48000.000 800.027 24813.194"),
    (2, true, "older.obj 24000.000 1596.961 1610.127"),
  )

  on_machine(() => {
    write_file("plans/p.obj", designer.file_of(first[..face_count]))
    if has_older { write_file("plans/older.obj", designer.file_of(planned)) }
    intake = start_intake(with_plans)
    finish_after("plans/p.obj", whole, () => {
      write_file("drop/a", file_of_scan(survey_stope()))
      wait(35s)
      expect volumes() == ["a 23986.834"] and names_in("drop") == "a" and plan_figures() == []
      expect intake.stderr().lines()[1]
        == `"a": plan p.obj is still being written; trying again in 30s`
    })

    wait(35s)
    expect volumes() == ["a 23986.834"] and names_in("archive") == "a" and plan_figures() == [line]
  })
}

fn expect_used(faces: [Face], figures: Str) {
  _ = take_in_stope_among([("p.obj", copy faces)])
  expect plan_figures() == ["p.obj {figures}"]
}

fn expect_skipped(faces: [Face], overlapping: Str) {
  log = take_in_stope_among([("p.obj", copy faces)])
  expect plan_figures().is_empty()
  expect log.lines()[1..] == [
    "\"p.obj\": two of its {overlapping} share more than 1 m3; skipped as a plan",
    `"a": 23986.834 m3; 0.0% unseen; no plan fits; archived as a`,
  ]
}

test "a plan that holds the stope twice is skipped" with scenarios {
  faces = each(
    planned + cut(planned, 2),
    cut(planned, 2) + cut(planned, 5),
    planned + moved(planned, 0.1, 0.1, 0.1),
  )

  on_machine(() => expect_skipped(faces, "solid pieces"))
}

fn with_drift_to(east: F64) -> List<Face> {
  planned + block(vec3(511_980.0, 7_250_000.0, -830.0), vec3(east, 7_250_005.0, -825.0))
}

test "a drift may touch the stope, or share up to 1 m3 with it" with scenarios {
  (east, figures) = each(
    (511_992.0, "24300.000 1546.961 1860.128"),
    (511_992.02, "24300.500 1546.461 1860.128"),
    (511_992.04, "24301.000 1545.961 1860.128"),
  )

  on_machine(() => expect_used(with_drift_to(east), figures))
}

test "a plan with a drift that runs further into the stope is skipped" with scenarios {
  faces = with_drift_to(each(511_992.0401, 511_992.08, 512_010.0))
  on_machine(() => expect_skipped(faces, "solid pieces"))
}

const hollow =
  inside_out(block(vec3(512_002.0, 7_250_002.0, -820.0), vec3(512_006.0, 7_250_006.0, -810.0)))

test "a plan may have a hollow, and a solid piece inside that" with scenarios {
  inner = block(vec3(512_003.0, 7_250_003.0, -818.0), vec3(512_005.0, 7_250_005.0, -812.0))
  (faces, figures) = each(
    (planned + hollow, "23840.000 1756.961 1610.127"),
    (planned + hollow + inner, "23864.000 1732.961 1610.127"),
  )

  on_machine(() => expect_used(faces, figures))
}

test "a plan whose hollows overlap is skipped" with scenarios {
  on_machine(() => expect_skipped(planned + hollow + moved(hollow, 2.0, 0.0, 0.0), "hollows"))
}
