// The three folders, and moves between them.
import io

pub data Folders { drop: Path, archive: Path, rejects: Path }
pub type Destination = archive | rejects

// A file in the drop folder, as it was when it was listed.
pub data Arrival { name: Text, stat: io.Stat }

// Linux allows 255 bytes, and this leaves room for a number.
const max_stem_bytes = 230

// Lists the regular files in the drop folder.
pub fn Folders.arrivals(self) -> List<Arrival> {
  io.list(@drop)
    .filter(entry => entry.stat.kind is :file and not is_temporary(entry.name))
    .map(entry => Arrival { name: entry.name, stat: entry.stat })
}

// Programs such as rsync give a file a name like this until it's complete.
fn is_temporary(name: Str) -> Bool { name.starts_with(".") or name.ends_with("~") }

pub fn Folders.path_of(self, arrival: Arrival) -> Path { "{@drop}/{arrival.name}" }

// Whether this is still the file that was listed, and nobody is known to have it open for writing.
// Linux only tells that of the user's own files.
pub fn is_at_rest(path: Path, listed: io.Stat) -> Bool {
  io.stat_no_follow(path) == listed and io.is_open_for_writing(path) != true
}

// Moves a file out of the drop folder, and returns its new name. If the logger has begun another
// scan under its name, that stays in the drop folder, and the result is none.
pub fn Folders.move_out(self, arrival: Arrival, destination: Destination) -> Text? {
  folder = match destination {
    :archive => @archive
    :rejects => @rejects
  }

  io.make_folders(folder)  // Someone may have cleared it away.
  if not is_at_rest(@path_of(arrival), arrival.stat) { return none }
  new_name = move_to_free_name(@path_of(arrival), folder, arrival.name)

  // A rename can't be made to depend on which file has the name, so look again.
  moved: Path = "{folder}/{new_name}"
  if not is_at_rest(moved, arrival.stat) and io.exists(moved) {
    _ = move_to_free_name(moved, @drop, arrival.name)
    return none
  }

  new_name
}

// Tries the name itself, and then NAME.2, NAME.3 and so on. Returns the one that was free.
fn move_to_free_name(from: Path, folder: Path, name: Str) -> Text {
  var candidate: Text = name, number = 1
  loop {
    io.rename_new(from, "{folder}/{candidate}") catch io.Error { reason: :exists, .. } {
      number += 1
      candidate = "{name.first_bytes(max_stem_bytes)}.{number}"
      continue
    }

    return candidate
  }
}
