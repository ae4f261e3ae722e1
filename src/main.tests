// How the intake starts and stops. These tests run the real main on a simulated machine, and so do
// those in scenes/, which has a file for each other subject. test/run.sh uses a real machine.
import file_details
import io
import unix
import server/scenarios { read_file, read_file_bytes, run_command, write_file }
import ./designer { p_obj }
import ./logger { octahedron_file }
import ./scenes/site {
  command_line, drop_and_wait, names_in, on_disk, start_intake, volumes, with_plans,
}

// Runs the scene on a machine that starts with these files, and has the intake installed.
pub fn on_machine(files: [(Str, [u8])] = [("drop/.keep", "")], scene: fn()) {
  scenarios.run(main, autostart: false, files: files, scene)
}

fn is_refused(options: Str, exit_code: Int, message: Str) -> Bool {
  outcome = run_command(options)
  outcome.exit_code == exit_code and outcome.stderr.contains(message)
}

test "options that can't work are refused at the start" with scenarios {
  on_machine(() => {
    write_file("drop/a", octahedron_file(3000))
    write_file("book", [0x50, 0x4b, 3, 4, 20, 0])
    expect is_refused("--drop drop --archive drop --rejects r --report f", 2, "--archive can't")
    expect is_refused("--drop drop --archive a --rejects drop/r --report f", 2, "--rejects can't")
    expect is_refused("--drop drop --archive a --rejects r --report drop/f", 2, "--report can't")
    expect is_refused("--drop drop --archive a --rejects ./a --report f", 2, "the same folder")
    expect is_refused(command_line("--settle 0s"), 2, "above zero")
    expect is_refused("--drop typo --archive a --rejects r --report f", 1, "no such file")
    expect is_refused("--drop drop --archive a --rejects r --report typo/f", 1, "no such file")
    expect is_refused("--drop drop --archive /tmp/a --rejects r --report f", 1, "folder's disk")
    expect is_refused("--drop drop --archive a --rejects r --report book", 1, "save it as CSV")
    expect names_in("drop") == "a"
  })
}

test "options about plans that can't work are refused at the start" with scenarios {
  on_machine(() => {
    write_file("drop/a", octahedron_file(3000))
    write_file("plans/p.obj", p_obj)
    write_file("book", [0x50, 0x4b, 3, 4, 20, 0])
    cases: List<(Str, Int, Str)> = [
      ("--plans plans", 2, "go together"),
      ("--overbreak f", 2, "go together"),
      ("--plans drop --overbreak f", 2, "--plans can't be in"),
      ("--plans drop/new --overbreak f", 2, "--plans can't be in"),
      ("--plans plans --overbreak drop/f", 2, "--overbreak can't be in"),
      ("--plans plans --overbreak ./report.csv", 2, "the same file"),
      ("--plans plans --overbreak plans/p.obj", 2, "one of the plans"),
      ("--plans typo --overbreak f", 1, "no such file"),
      ("--plans book --overbreak f", 1, "folder"),
      ("--plans plans --overbreak typo/f", 1, "no such file"),
      ("--plans plans --overbreak book", 1, "the overbreak report; save it as CSV"),
    ]

    for (options, exit_code, message) in cases {
      expect is_refused(command_line(options), exit_code, message)
    }

    expect is_refused(command_line(with_plans, report_file: "plans/p.obj"), 2, "one of the plans")
    expect names_in("drop") == "a" and read_file("plans/p.obj") == p_obj and read_file("f") is none
  })
}

fn link(target: Path, at: Path) { on_disk(() => file_details.make_symlink(target, at)) }

test "a report that's a link to a new file in the drop folder is refused" with scenarios {
  on_machine(() => {
    link("drop/report.csv", "report.csv")
    intake = start_intake()
    expect intake.wait_for_exit(1s) == 2 and intake.stderr().contains("--report can't")
  })
}

test "no link gets a layout that can't work past the start, even if its target is yet to be made"
    with scenarios {
  on_machine(() => {
    links: List<(Str, Path)> = [
      ("rejects", "archive"),
      ("archive", "rejects"),
      ("archive", "drop/new"),
      ("rejects", "drop/new"),
      ("report.csv", "drop/new"),
    ]

    (name, target) = each(links)
    link(target, "./{name}")
    has_target = each(false, true)
    if has_target {
      write_file(
        if name == "report.csv" { "{target.display()}" } else { "{target.display()}/.keep" },
        "",
      )
    }

    write_file("drop/a", octahedron_file(3000))

    // A folder can't be made through a link, but the archive is there by the time it's linked to.
    is_dead_end = not has_target and name != "report.csv" and target.display() != "archive"
    expect start_intake().wait_for_exit(1s) == if is_dead_end { 1 } else { 2 }
    expect read_file_bytes("drop/a") == octahedron_file(3000)
  })
}

test "no link gets the overbreak report into the drop folder or onto the report" with scenarios {
  on_machine(() => {
    write_file("plans/p.obj", p_obj)
    links: List<(Str, Path)> = [
      ("over.csv", "drop/new"),
      ("over.csv", "report.csv"),
      ("report.csv", "over.csv"),
    ]

    (name, target) = each(links)
    link(target, "./{name}")
    if each(false, true) { write_file("{target.display()}", "") }
    write_file("drop/a", octahedron_file(3000))
    expect start_intake(with_plans).wait_for_exit(1s) == 2
    expect read_file_bytes("drop/a") == octahedron_file(3000)
  })
}

test "a second intake on the same folder refuses to start" with scenarios {
  on_machine(() => {
    _ = start_intake()
    second = run_command(command_line())
    expect second.exit_code == 1 and second.stderr.contains("another intake is watching")
  })
}

test "the intake stops if the drop folder is removed" with scenarios {
  on_machine(() => {
    intake = start_intake()
    on_disk(() => io.remove_tree("drop"))
    expect intake.wait_for_exit(5s) == 1
  })
}

test "an idle intake ends by SIGINT or SIGHUP, and another can start at once" with scenarios {
  on_machine(() => {
    (signal, exit_code) = each((unix.SignalKind.int, 130), (unix.SignalKind.hup, 129))
    intake = start_intake()
    intake.signal(signal)
    expect intake.wait_for_exit(1s) == exit_code and intake.stderr() == "watching drop\n"

    _ = start_intake()
    drop_and_wait("a.cav", octahedron_file(3000))
    expect volumes() == ["a.cav 36.000"] and names_in("archive") == "a.cav"
  })
}
