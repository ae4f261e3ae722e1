// When a file in the drop folder is taken in, and which folder it goes to.
import io
import server/scenarios { read_file, wait, write_file }
import ../logger { echoless_file, miscounted_file, octahedron_file }
import ../main { on_machine }
import ../report
import ./site { names_in, on_disk, set_mode, start_intake, volumes }

test "files that were waiting are taken in at the start, and later ones as they arrive"
    with scenarios {
  on_machine(() => {
    write_file("drop/a", octahedron_file(3000))
    write_file("drop/b", miscounted_file())
    intake = start_intake()
    expect volumes() == ["a 36.000"]

    // This is well before the next sweep, so it's the watch that notices.
    write_file("drop/c", octahedron_file(6000))
    wait(100ms)
    expect volumes() == ["a 36.000", "c 288.000"]
    expect (names_in("drop"), names_in("archive"), names_in("rejects")) == ("", "a c", "b")

    intake.signal(:term)
    expect intake.wait_for_exit(1s) == 143
    expect intake.stderr().lines() == [
      `watching drop`,
      `"a": 36.000 m3; 0.0% unseen; archived as a`,
      `"b": the trailer says 4 rings, but there are 3; rejected as b`,
      `"c": 288.000 m3; 0.0% unseen; archived as c`,
    ]
  })
}

test "a logger may close its file between rings" with scenarios {
  on_machine(() => {
    _ = start_intake()
    for size in [0, 44, 64, 84, 104, 116] {
      expect volumes().is_empty() and names_in("rejects") == ""
      write_file("drop/a", octahedron_file(3000)[..size])
      wait(50s)
    }

    expect volumes() == ["a 36.000"]
  })
}

test "a file that never gets its trailer is rejected after the settle time" with scenarios {
  on_machine(() => {
    _ = start_intake()
    write_file("drop/a", octahedron_file(3000)[..100])
    wait(59s)
    expect names_in("drop") == "a"
    wait(4s)
    expect names_in("rejects") == "a" and read_file("report.csv") == report.heading
  })
}

test "a scan with an echo in just one ring is rejected at once, and the log says why"
    with scenarios {
  on_machine(() => {
    intake = start_intake()
    write_file("drop/a", echoless_file())
    wait(1s)
    expect names_in("rejects") == "a" and read_file("report.csv") == report.heading
    expect intake.stderr().lines()[1..]
      == [`"a": fewer than 2 of its rings have an echo; rejected as a`]
  })
}

test "a file with a temporary name is left alone until it's renamed" with scenarios {
  on_machine(() => {
    _ = start_intake()
    write_file("drop/a.cav.part", octahedron_file(3000))
    write_file("drop/B.TMP", octahedron_file(6000))
    write_file("drop/c.tmp", octahedron_file(3000)[..58])
    wait(2m)
    expect names_in("drop") == "B.TMP a.cav.part c.tmp" and volumes().is_empty()

    on_disk(() => io.rename("drop/a.cav.part", "drop/a.cav"))
    write_file("drop/d.part.cav", octahedron_file(9000))
    wait(1s)
    expect volumes() == ["a.cav 36.000", "d.part.cav 972.000"]
    expect (names_in("drop"), names_in("archive")) == ("B.TMP c.tmp", "a.cav d.part.cav")
  })
}

test "a file that can't be read holds up no others, and is tried again" with scenarios {
  on_machine(() => {
    write_file("drop/a", octahedron_file(3000))
    write_file("drop/b", octahedron_file(6000))
    set_mode("drop/a", 0)
    _ = start_intake()
    expect volumes() == ["b 288.000"]

    set_mode("drop/a", 0o644)
    wait(33s)
    expect volumes() == ["b 288.000", "a 36.000"]
  })
}
