import file_details
import system { FakeDisk, FakeLog }
import ./designer { p_obj }

with Fs, Disk, FileInfo, FileControl = FakeDisk.new(), Log = FakeLog.new()

fn names_read() -> List<Text> { read("plans", _ => true).map(file => file.name) }

test "a plan's name ends in .obj in any letters, and isn't hidden" {
  for name in ["a.obj", "B.OBJ", "c.oBj", ".d.obj", "e.obj~", "f.obj.txt", "obj", "old/g.obj"] {
    Fs.files["plans/{name}"] = p_obj.bytes
  }

  expect names_read() == ["B.OBJ", "a.obj", "c.oBj"] and Log.lines.is_empty()
  expect read("plans", _ => false).is_empty()
}

test "a plan is known by the hash of its bytes" {
  Fs.files["plans/a.obj"] = p_obj.bytes
  expect read("plans", _ => true)[0].hash
    == "467f7174f2c4f0e536c59f5d2562024810ab2081880ad18eec50496a36039da7"
}

test "a plan may have 20 MB and no more" {
  Fs.files["plans/a.obj"] = concat([p_obj, List.filled(20_000_000 - p_obj.size, u8('#'))])
  Fs.files["plans/b.obj"] = concat([Fs.files["plans/a.obj"], "#"])
  expect names_read() == ["a.obj"]
  expect Log.lines == [`"b.obj": it's over 20 MB; skipped as a plan`]
}

test "a folder or a link with a plan's name is skipped, and the log says so" {
  Fs.files["plans/a.obj/b.obj"] = p_obj.bytes
  file_details.make_symlink("a.obj/b.obj", "plans/c.obj")
  expect names_read().is_empty()
  expect Log.lines == [
    `"a.obj": it isn't a regular file; skipped as a plan`,
    `"c.obj": it isn't a regular file; skipped as a plan`,
  ]
}

test "a plan or a folder that can't be read isn't taken for an empty one" {
  expect names_read() fails io.Error { reason: :missing, .. }
  Fs.files["plans/a.obj"] = p_obj.bytes
  file_details.chmod("plans/a.obj", 0)
  expect names_read() fails io.Error { reason: :denied, .. }
}
