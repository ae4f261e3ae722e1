import system { FakeDisk, FakeLog }
import ./engineer { volumes_in }
import ./folders { Folders }
import ./logger { octahedron_file }

with Fs, Disk, FileInfo, FileControl = FakeDisk.new(), Log = FakeLog.new()

// The file isn't open here, so the events are all there is to go by, as with another user's file.
fn watcher_after_write() -> Watcher {
  Fs.files["drop/a"] = octahedron_file(3000)
  folders = Folders { drop: "drop", archive: "archive", rejects: "rejects" }
  var watcher = Watcher { intake: Intake { folders, report: "report.csv" }, settle: 1m }
  watcher.note(unix.Change { id: 1, kind: :written, name: "a".bytes })
  watcher.sweep()
  watcher
}

test "a file that's been written to waits for its close, even if it has a trailer" {
  var watcher = watcher_after_write()
  expect Fs.files.keys() == ["drop/a"]

  watcher.note(unix.Change { id: 1, kind: :closed_after_write, name: "a".bytes })
  watcher.sweep()
  expect Fs.files.has("archive/a")
}

test "a close that's never reported only delays a file by the settle time" {
  var watcher = watcher_after_write()
  _ = tasks.sleep(1m)
  watcher.sweep()
  expect Fs.files.has("archive/a")
}

test "a scan that a crash left held keeps its name, even if a new one has that too" {
  var watcher = watcher_after_write()
  Fs.files["drop/.cavity-intake/a"] = octahedron_file(6000)
  watcher.note(unix.Change { id: 1, kind: :closed_after_write, name: "a".bytes })
  watcher.sweep()

  expect volumes_in(io.read_text("report.csv")) == ["a 288.000", "a 36.000"]
  expect Fs.files.keys().sorted() == ["archive/a", "archive/a.2", "report.csv"]
}

test "a scan that a crash left held under a temporary name is still taken in" {
  var watcher = watcher_after_write()
  Fs.files["drop/.cavity-intake/b.part"] = octahedron_file(6000)
  watcher.sweep()
  expect Fs.files.has("archive/b.part") and io.read_text("report.csv").contains("\nb.part,288.000,")
}
