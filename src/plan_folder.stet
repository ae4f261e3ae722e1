// The folder of planned stopes. It's read afresh for each scan, as a file's size and time don't
// show whether it has been revised.
import codec
import io
import sha256
import ./folders
import ./overbreak { PlanFile }
import ./plan { Plan }

pub data StillBeingWritten { name: Text }

pub StillBeingWritten is Shown {
  fn text(self) -> LogLine { "plan {@name} is still being written" }
}

// Returns the plans that `is_wanted` accepts, and logs why any file is skipped. It fails if one
// can't be read or is still being written, since that may be the one that fits best.
pub fn read(folder: Path, is_wanted: fn(Plan) -> Bool) -> List<PlanFile> {
  // Nobody was known to be writing a plan just before it was read, or just after, and it's still
  // the file that was listed.
  claim before io.read(path, _) { last folders.is_at_rest(path, _) returned true }
  claim before plan.decode(_) {
    after io.read(path, _) returned _ { folders.is_at_rest(path, _) returned true }
  }

  claim if succeeds { folders.is_at_rest never returned false }

  var files = List<PlanFile>()
  for entry in entries(folder) {
    file = read_one(folder, entry) catch plan.Defect(defect) {
      Log.line("{entry.name}: {defect}; skipped as a plan")
      continue
    }

    if is_wanted(file.plan) { files.push(file) }
  }

  files
}

// Whether this file is one of the plans, by any name.
pub fn holds(folder: Path, file: Path) -> Bool {
  entries(folder).any(entry => {
    entry.stat.kind is :file and io.is_same_file("{folder}/{entry.name}", file)
  })
}

fn entries(folder: Path) -> List<io.Entry> {
  io.list(folder).filter(entry => {
    entry.name.lower_ascii().ends_with(".obj") and not folders.is_hidden(entry.name)
  })
}

fn read_one(folder: Path, entry: io.Entry) -> PlanFile {
  if entry.stat.kind is not :file { fail plan.Defect.not_a_file }
  path: Path = "{folder}/{entry.name}"
  check_at_rest(path, entry)
  contents = io.read(path, plan.max_file_size) catch io.Error { reason: :too_large, .. } {
    fail plan.Defect.too_large
  }

  check_at_rest(path, entry)  // A copy may have begun in the meantime.
  PlanFile {
    name: entry.name,
    hash: codec.hex(sha256.sha256(contents)),
    plan: plan.decode(contents),
  }
}

fn check_at_rest(path: Path, entry: io.Entry) {
  if not folders.is_at_rest(path, entry.stat) { fail StillBeingWritten { name: entry.name } }
}
