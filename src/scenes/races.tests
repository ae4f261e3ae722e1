// The logger, a copy of a plan or a second intake acts between two of the intake's file operations.
import io
import server/scenarios { read_file_bytes, wait, write_file }
import ../designer { p_obj }
import ../logger { miscounted_file, octahedron_file }
import ../main { on_machine }
import ./pauses { at_each_operation, at_operation, first_rename }
import ./site {
  expect_archive_is_reported, finish_after, names_in, on_disk, overbreak_text, plan_figures,
  rewrite_in_place, start_intake, volumes, with_plans,
}

// Starts an intake, and at each of its file operations in turn a second that watches "other".
// Returns false if there are no operations left.
fn start_two_intakes(operation_limit: Int, options: Str = "") -> Bool {
  second = at_each_operation(
    operation_limit,
    scene: () => {
      _ = start_intake(options)
      wait(100ms)  // With plans, it takes this much longer to finish with its first scan.
    },
    longest_hold: 1s,  // It may be held with a lock that the second needs.
    act: () => {
      _ = start_intake(options, drop: "other")
      wait(400ms)
    },
  )

  second is not none
}

test "first_rename is the operation that takes a scan from its name" with scenarios {
  on_machine(() => {
    _ = start_intake()
    write_file("drop/.next", octahedron_file(6000))
    write_file("drop/a", octahedron_file(3000))
    operation = first_rename + each(0, 1)
    names = at_operation(operation, () => names_in("drop"))
    expect names == if operation == first_rename { ".next a" } else { ".cavity-intake/a .next" }
  })
}

test "a scan that takes another's name at any moment is still reported" with scenarios {
  on_machine(() => {
    _ = start_intake()
    write_file("drop/.next", octahedron_file(6000))
    write_file("drop/a", octahedron_file(3000))
    replaced = at_each_operation(80, () => on_disk(() => io.rename("drop/.next", "drop/a")))
    if replaced is none { return }
    wait(5s)
    expect names_in("drop") == "" and volumes().count(line => line.ends_with(" 288.000")) == 1
    for name in names_in("archive").words() {
      is_first = read_file_bytes("archive/{name}") == octahedron_file(3000)
      expect volumes().has("a 36.000") or not is_first
    }
  })
}

test "a scan that's renamed just after it gets its line doesn't get another" with scenarios {
  on_machine(() => {
    _ = start_intake()
    write_file("drop/a.new", octahedron_file(3000))
    _ = at_operation(first_rename, () => on_disk(() => io.rename("drop/a.new", "drop/a")))
    wait(5s)
    expect names_in("archive") == "a" and volumes() == ["a.new 36.000"]
  })
}

test "a scan that's rewritten in place isn't archived under the old one's line" with scenarios {
  on_machine(() => {
    _ = start_intake()
    write_file("drop/a", octahedron_file(3000))
    _ = at_operation(first_rename, () => rewrite_in_place("drop/a", octahedron_file(6000)))
    wait(5s)
    expect read_file_bytes("archive/a") == octahedron_file(6000)
    expect volumes() == ["a 36.000", "a 288.000"]
  })
}

test "whenever a scan or a damaged file is rewritten, what leaves is what was judged"
    with scenarios {
  on_machine(() => {
    _ = start_intake()
    write_file("drop/a", each(octahedron_file(3000), miscounted_file()))
    is_rewritten = at_each_operation(80, () => {
      if read_file_bytes("drop/a") is none { return false }
      rewrite_in_place("drop/a", octahedron_file(6000))
      true
    })

    if is_rewritten != true { return }
    wait(5s)
    expect_archive_is_reported()
    expect names_in("archive") == "a" and volumes().last() == "a 288.000"
  })
}

test "whenever a copy over a plan begins or ends, the line is from the whole plan" with scenarios {
  // The first part is closed, and would fit the scan by itself.
  first = designer.cube(-2.0, 2.0)
  whole = designer.file_of(first + designer.cube(10.0, 12.0))

  // The intake stands still for 2 seconds, and the copy either ends or begins in that time.
  (start, duration) = each((0s, 1s), (1s, 5s))
  on_machine(() => {
    write_file("plans/p.obj", whole)
    _ = start_intake(with_plans)
    write_file("drop/a", octahedron_file(3000))
    _ = at_each_operation(
      140,
      scene: () => {
        wait(start)
        write_file("plans/p.obj", designer.file_of(first))
        finish_after("plans/p.obj", whole, () => wait(duration))
      },
      act: () => wait(2s),
    )

    wait(35s)
    expect names_in("archive") == "a" and plan_figures() == ["p.obj 72.000 4.000 40.000"]
  })
}

test "two intakes can share a report and an archive" with scenarios {
  on_machine(() => {
    write_file("drop/a", octahedron_file(3000))
    write_file("other/a", octahedron_file(6000))
    if not start_two_intakes(160) { return }
    wait(5s)
    expect volumes().sorted() == ["a 288.000", "a 36.000"] and names_in("archive") == "a a.2"
  })
}

test "two intakes can share the plans and both reports, and be given the same scan" with scenarios {
  on_machine(() => {
    write_file("plans/p.obj", p_obj)
    write_file("drop/a", octahedron_file(3000))
    write_file("other/a", octahedron_file(3000))
    write_file("other/0", octahedron_file(6000))
    if not start_two_intakes(280, with_plans) { return }
    wait(5s)
    expect volumes().sorted() == ["0 288.000", "a 36.000"] and names_in("archive") == "0 a a.2"
    expect (overbreak_text() else "").lines()
        .map(line => line.split(',').list()[..4].join(" "))
        .sorted()
      == ["0 p.obj 80.000 288.000", "a p.obj 80.000 36.000"]
  })
}
