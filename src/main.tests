// These tests run the real main on a simulated machine. test/run.sh uses a real one.
import file_details
import io
import server/scenarios {
  HostProcess, main_host, read_file, read_file_bytes, run_command, start_command, wait, write_file,
}
import ./logger { octahedron_file }

const arguments = "--drop drop --archive archive --rejects rejects --report report.csv"

fn on_machine(scene: fn()) {
  scenarios.run(main, autostart: false, files: [("drop/.keep", "")], scene)
}

fn start_intake() -> HostProcess {
  process = start_command(arguments)
  wait(100ms)
  process
}

fn names_in(folder: Str) -> Text {
  main_host()
    .run_function(() => io.list_names("./{folder}") catch e { panic("{e}") })
    .filter(name => name != ".keep")
    .join(" ")
}

fn set_mode(path: Path, mode: Int) {
  main_host().run_function(() => file_details.chmod(path, mode) catch e { panic("{e}") })
}

// Returns the name and the volume from each of the report's lines.
fn volumes() -> List<Text> {
  report = read_file("report.csv") else return []
  report.lines()[1..].map(line => line.split(',').list()[..2].join(" "))
}

fn miscounted_file() -> List<u8> {
  var contents = octahedron_file(3000)
  contents[contents.size - 4] += 1
  contents
}

test "files that were waiting are taken in at the start, and later ones as they arrive"
    with scenarios {
  on_machine(() => {
    write_file("drop/a", octahedron_file(3000))
    write_file("drop/b", miscounted_file())
    intake = start_intake()
    expect volumes() == ["a 36.000"]

    // This is well before the next sweep, so it's the watch that notices.
    write_file("drop/c", octahedron_file(6000))
    wait(100ms)
    expect volumes() == ["a 36.000", "c 288.000"]
    expect (names_in("drop"), names_in("archive"), names_in("rejects")) == ("", "a c", "b")

    intake.signal(:term)
    expect intake.wait_for_exit(1s) == 143
    expect intake.stderr().lines() == [
      `watching drop`,
      `"a": 36.000 m3; archived as a`,
      `"b": the trailer says 4 rings, but there are 3; rejected as b`,
      `"c": 288.000 m3; archived as c`,
    ]
  })
}

test "a logger may close its file between rings" with scenarios {
  on_machine(() => {
    _ = start_intake()
    for size in [0, 44, 64, 84, 104, 116] {
      expect volumes().is_empty() and names_in("rejects") == ""
      write_file("drop/a", octahedron_file(3000)[..size])
      wait(50s)
    }

    expect volumes() == ["a 36.000"]
  })
}

test "a file that never gets its trailer is rejected after the settle time" with scenarios {
  on_machine(() => {
    _ = start_intake()
    write_file("drop/a", octahedron_file(3000)[..100])
    wait(59s)
    expect names_in("drop") == "a"
    wait(4s)
    expect names_in("rejects") == "a" and read_file("report.csv") is none
  })
}

test "a file that can't be read holds up no others, and is tried again" with scenarios {
  on_machine(() => {
    write_file("drop/a", octahedron_file(3000))
    write_file("drop/b", octahedron_file(6000))
    set_mode("drop/a", 0)
    _ = start_intake()
    expect volumes() == ["b 288.000"]

    set_mode("drop/a", 0o644)
    wait(33s)
    expect volumes() == ["b 288.000", "a 36.000"]
  })
}

test "a second intake on the same folder refuses to start" with scenarios {
  on_machine(() => {
    _ = start_intake()
    second = run_command(arguments)
    expect second.exit_code == 1 and second.stderr.contains("another intake is watching")
  })
}
