// Nothing is lost or counted twice through a kill, a power failure or a failing disk.
import io
import server/scenarios { main_host, power_loss, read_file_bytes, wait, write_file }
import ../designer { p_obj }
import ../logger { miscounted_file, octahedron_file }
import ../main { on_machine }
import ./pauses { at_operation, first_rename }
import ./site {
  expect_archive_is_reported, names_in, overbreak_text, p_figures, start_intake, volumes,
  with_hashes, with_plans,
}

// Tries a local disk, and a share that can't be told not to replace a file in a rename, like NFS.
fn use_each_disk() {
  is_local = each(true, false)
  main_host().edit_disk(disk => { disk.supports_new_renames = is_local })
}

fn is_in_drop_folder(name: Str, contents: [u8]) -> Bool {
  read_file_bytes("drop/{name}") == contents
    or read_file_bytes("drop/.cavity-intake/{name}") == contents
}

// Whatever has happened, each file is somewhere, and a scan that has left the drop folder is in the
// report.
fn expect_nothing_lost() {
  for (name, radius, line) in [("a", 3000, "a 36.000"), ("c", 6000, "c 288.000")] {
    contents = octahedron_file(u32(radius))
    if not is_in_drop_folder(name, contents) {
      expect read_file_bytes("archive/{name}") == contents and volumes().has(line)
    }
  }

  expect is_in_drop_folder("b", miscounted_file())
    or read_file_bytes("rejects/b") == miscounted_file()
}

test "through a kill, a power failure or a failing disk, each scan is reported once"
    with scenarios {
  files: List<(Text, List<u8>)> = [
    ("drop/a", octahedron_file(3000)),
    ("drop/b", miscounted_file()),
    ("drop/c", octahedron_file(6000)),
  ]

  on_machine(files.map(((name, bytes)) => (name[..], bytes[..])), () => {
    use_each_disk()
    simulate(() => {
      intake = start_intake()
      wait(1s)
      intake.signal(:kill)
    })

    expect_nothing_lost()

    // What the next run builds on has to survive a power failure too. That may undo a move whose
    // sync failed, and then the run after it moves the file again.
    for _ in 0..2 {
      _ = start_intake()
      wait(1s)  // Each simulated sync takes several milliseconds.
      expect names_in("drop") == ""
      power_loss()
      expect_nothing_lost()
      expect volumes().sorted() == ["a 36.000", "c 288.000"]
    }
  })
}

test "through a kill, a power failure or a failing disk, a scan gets one line in each report"
    with scenarios {
  scan = octahedron_file(3000)
  files: List<(Str, [u8])> = [("drop/a", scan), ("plans/p.obj", p_obj.bytes)]
  on_machine(files, () => {
    simulate(() => {
      intake = start_intake(with_plans)
      wait(1s)
      intake.signal(:kill)
    })

    line = with_hashes("a,p.obj,{p_figures}", p_obj)
    if not is_in_drop_folder("a", scan) {
      expect volumes() == ["a 36.000"] and overbreak_text() == line
    }

    _ = start_intake(with_plans)
    wait(1s)
    expect names_in("drop") == ""
    power_loss()
    expect volumes() == ["a 36.000"] and overbreak_text() == line
  })
}

test "a scan that takes another's name is reported once, through a kill or a power failure"
    with scenarios {
  on_machine(() => {
    use_each_disk()
    intake = start_intake()
    write_file("drop/.next", octahedron_file(6000))
    write_file("drop/a", octahedron_file(3000))

    // A crash at each write after each operation would take minutes, so this tries those around the
    // rename, and a few of the others.
    operation = first_rename + each(-40, -25, -10, -2, -1, 0, 1, 2, 10)
    _ = simulate(only: [:crash, :power_loss], () => at_operation(operation, () => {
      // The logger is on the same machine, so a power failure can stop it too.
      main_host().run_function(() => io.rename("drop/.next", "drop/a") catch _ {})
    }))

    intake.signal(:kill)
    expect_archive_is_reported()
    if read_file_bytes("drop/.next") is not none { return }

    _ = start_intake()
    wait(1s)
    expect_archive_is_reported()
    expect names_in("drop") == ""

    // The first scan may have been replaced before it was read.
    expect volumes() == ["a 288.000"] or volumes() == ["a 36.000", "a 288.000"]
  })
}
