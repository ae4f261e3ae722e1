// The line that a scan gets in the report, and what an engineer may do to that file.
import csv
import server/scenarios { read_file, read_file_bytes, wait, write_file }
import ../designer { stope_plan }
import ../engineer { hash_of, in_utf16 }
import ../logger { file_of_scan, octahedron_file }
import ../main { on_machine }
import ../report
import ../surveyor { all_rings, survey_stope }
import ./site {
  drop_and_wait, names_in, overbreak_text, start_intake, take_in_alone, volumes, with_plans,
}

test "the log says how much of a scan went unseen" with scenarios {
  on_machine(() => {
    scan = logger.octahedron_with(logger.ring_at(1800, [0; 4]))
    write_file("drop/a", file_of_scan(scan))
    expect start_intake().stderr().lines()[1..] == [`"a": 18.000 m3; 36.6% unseen; archived as a`]
  })
}

test "rings that are missing from a file count as unseen, in both reports" with scenarios {
  (polar_degrees, volume, unseen) = each(
    (all_rings.filter(angle => angle is not 61..=149), "16607.972", "54.0"),
    (all_rings.filter(angle => angle is not 91..=94), "23986.834", "0.0"),
    (all_rings.filter(angle => angle is not 91..=95), "23986.835", "3.0"),
    (all_rings.filter(angle => angle % 10 == 0), "23277.757", "0.0"),
    (all_rings.filter(angle => angle % 10 == 0 and angle != 90), "23277.750", "10.4"),
  )

  contents = file_of_scan(survey_stope(polar_degrees))
  on_machine(() => {
    write_file("plans/p.obj", designer.file_of(stope_plan(east: 2.0)))
    (line, _) = take_in_alone(contents, with_plans)
    expect line.starts_with("{volume} m3; {unseen}% unseen")
    cells = (overbreak_text() else "").split(',').list()
    expect cells.size == 11 and (cells[3], cells[8]) == (volume, unseen)
  })
}

test "the log says when a scan gets no line because it has one" with scenarios {
  on_machine(() => {
    for name in ["a", "b"] { write_file("drop/{name}", octahedron_file(3000)) }
    intake = start_intake()
    wait(1s)
    expect volumes() == ["a 36.000"] and names_in("archive") == "a b"
    expect intake.stderr().lines()[1..] == [
      `"a": 36.000 m3; 0.0% unseen; archived as a`,
      `"b": 36.000 m3; 0.0% unseen; already in the report; archived as b`,
    ]
  })
}

test "a scan isn't counted again after the report is saved with CR LF line ends" with scenarios {
  on_machine(() => {
    write_file("drop/a", octahedron_file(3000))
    _ = start_intake()
    saved = (read_file("report.csv") else "").replace("\n", "\r\n")
    write_file("report.csv", saved)

    write_file("drop/a", octahedron_file(3000))
    wait(1s)
    expect names_in("archive") == "a a.2" and read_file("report.csv") == saved
    expect volumes() == ["a 36.000"]
  })
}

test "a scan gets its line though an earlier file's name has its hash" with scenarios {
  hash = "c8f85ebd7b7cb54fca85c306e6b3a1290cdc38af7288b0e9c24c1697a3bd10e7"
  name = ["x", hash, "y.cav"].join(each(",", ";"))
  on_machine(() => {
    _ = start_intake()
    for _ in 0..2 {
      write_file("drop/{name}", octahedron_file(2000))
      wait(1s)
      drop_and_wait("a.cav", octahedron_file(3000))
      rows = csv.rows(read_file("report.csv") else "", ',')[1..]
      expect rows.map(cells => cells[1]) == ["10.667", "36.000"]
      expect (rows[1][0], rows[1][8]) == ("a.cav", hash)
    }

    expect names_in("archive") == "a.cav a.cav.2 {name} {name}.2"
  })
}

test "a report from before unseen_percent keeps its text, and gets lines of nine cells"
    with scenarios {
  on_machine(() => {
    earlier = "file,volume_m3,min_east_m,min_north_m,min_elevation_m,"
      + "max_east_m,max_north_m,max_elevation_m,sha256,planned_m3\n"
      + "z.cav,288.000,-6.000,-6.000,-6.000,6.000,6.000,6.000,{"0".repeat(64)},280\n"

    write_file("report.csv", earlier)
    intake = start_intake()
    hash = hash_of(octahedron_file(3000))
    for archived in ["a.cav", "a.cav a.cav.2"] {
      write_file("drop/a.cav", octahedron_file(3000))
      wait(1s)
      expect names_in("archive") == archived
      expect read_file("report.csv")
        == "{earlier}a.cav,36.000,-3.000,-3.000,-3.000,3.000,3.000,3.000,{hash}\n"
    }

    expect intake.stderr().lines()[1..] == [
      `"a.cav": 36.000 m3; 0.0% unseen; archived as a.cav`,
      `"a.cav": 36.000 m3; 0.0% unseen; already in the report; archived as a.cav.2`,
    ]
  })
}

test "a scan waits while the report is in UTF-16, where its line couldn't be read" with scenarios {
  on_machine(() => {
    intake = start_intake()
    saved = in_utf16(report.heading)
    write_file("report.csv", saved)
    write_file("drop/a", octahedron_file(3000))
    wait(1s)
    expect names_in("drop") == "a" and read_file_bytes("report.csv") == saved
    expect intake.stderr().contains("save it as CSV in UTF-8")

    write_file("report.csv", report.heading)
    wait(33s)
    expect names_in("archive") == "a" and volumes() == ["a 36.000"]
  })
}
