// The three folders, and moves between them.
import io

pub data Folders { drop: Path, archive: Path, rejects: Path }
pub type Destination = archive | rejects

// A file in the drop folder, as it was when it was listed. It's held if a move that was cut short
// has left it in the holding folder.
pub data Arrival { name: Text, stat: io.Stat, is_held: Bool = false }

// Linux allows 255 bytes, and this leaves room for a number.
const max_stem_bytes = 230

// Lists the regular files in the drop folder. The held ones come first, to free their names.
pub fn Folders.arrivals(self) -> List<Arrival> {
  held = files_in(@holding(), is_held: true) catch io.Error { reason: :missing, .. } { [] }
  held + files_in(@drop, is_held: false)
}

fn files_in(folder: Path, is_held: Bool) -> List<Arrival> {
  io.list(folder)
    .filter(entry => entry.stat.kind is :file and not is_hidden(entry.name))
    .filter(entry => is_held or not is_temporary(entry.name))
    .map(entry => Arrival { name: entry.name, stat: entry.stat, is_held })
}

// Programs such as rsync give a file a name like this until it's complete.
pub fn is_hidden(name: Str) -> Bool { name.starts_with(".") or name.ends_with("~") }

// So may a logger. But earlier versions took such files in, so a crash may have left one held.
fn is_temporary(name: Str) -> Bool {
  [".tmp", ".part"].any(ending => name.lower_ascii().ends_with(ending))
}

// A file passes through here on its way out. It's still in the drop folder, so the next run finds
// it after a crash, but the logger can't replace it.
fn Folders.holding(self) -> Path { "{@drop}/.cavity-intake" }

pub fn Folders.path_of(self, arrival: Arrival) -> Path {
  file_in(if arrival.is_held { @holding() } else { @drop }, arrival.name)
}

fn file_in(folder: Path, name: Str) -> Path { "{folder}/{name}" }

// Whether this is still the file that was listed, and nobody is known to have it open for writing.
// Linux only tells that of the user's own files.
pub fn is_at_rest(path: Path, listed: io.Stat) -> Bool {
  claim if succeeds { io.stat_no_follow(path) called }
  claim if succeeds and result { io.is_open_for_writing(path) called }
  claim if succeeds {
    result
      == (io.stat_no_follow(path) returned some(listed)
        and io.is_open_for_writing(path) never returned some(true))
  }

  io.stat_no_follow(path) == listed and io.is_open_for_writing(path) != true
}

// A file can be rewritten and keep its size and its time, so only a second read can tell.
fn still_has(path: Path, contents: [u8]) -> Bool {
  claim if succeeds {
    last io.read(path, _) returned now and result == (now == contents)
  }

  io.read(path, contents.size) == contents
}

// Moves a file out of the drop folder, and returns its new name. `contents` is what was read from
// it, if it was read. If the logger has begun another scan under its name, that stays in the drop
// folder, and the result is none.
pub fn Folders.move_out(
  self,
  arrival: Arrival,
  destination: Destination,
  contents: [u8]?,
) -> Text? {
  // Nothing is removed or replaced, and only the file that was listed leaves the drop folder.
  claim never uses files except [files.read, io.make_folders, io.rename, io.rename_new]
  claim before io.rename(from, to, _) {
    from == @path_of(arrival)
      and to == file_in(@holding(), arrival.name)
      and last io.stat_no_follow(to) returned none
  }

  // On a disk like NFS, this call makes a link and then removes whatever has the old name. So it's
  // only given a name that the logger can't take.
  claim before io.rename_new(from, to, _) {
    from == file_in(@holding(), arrival.name)
      and (to == file_in(@drop, arrival.name) or last is_at_rest(from, arrival.stat) returned true)
  }

  // A new name is in the destination's folder, and a file only stays if it's in use.
  claim before move_to_free_name(_, folder, _) {
    folder == if destination is :archive { @archive } else { @rejects }
  }

  claim before move_to_free_name(from, _, _) {
    if contents is some(expected) {
      last io.read(path, _) returned leaving and path == from and leaving == expected
    }
  }

  claim if succeeds {
    if result is some(new_name) {
      move_to_free_name returned new_name
    } else {
      is_at_rest returned false or still_has returned false
    }
  }

  folder = match destination {
    :archive => @archive
    :rejects => @rejects
  }

  io.make_folders(folder)  // Someone may have cleared it away.
  if not is_at_rest(@path_of(arrival), arrival.stat) { return none }

  // A rename can't be made to depend on which file has the name, so hold it and look again.
  held = file_in(@holding(), arrival.name)
  if not arrival.is_held {
    io.make_folders(@holding())

    // A plain rename is one step on any disk. Nothing else writes here, so a free name stays free.
    if io.stat_no_follow(held) is not none { fail io.error(held, :exists) }
    io.rename(@path_of(arrival), held)
  }

  if not is_at_rest(held, arrival.stat)
      or (contents is some(bytes) and not still_has(held, bytes)) {
    @put_back(held, arrival.name)
    return none
  }

  move_to_free_name(held, folder, arrival.name) catch e {
    @put_back(held, arrival.name)
    fail e
  }
}

// If the name has been taken again, or this fails, the file stays held and is taken in from there.
// Under any other name, it could be counted twice.
fn Folders.put_back(self, held: Path, name: Str) {
  if is_temporary(name) { return }  // It would never be listed again.
  io.rename_new(held, file_in(@drop, name)) catch _ {}
}

// Tries the name itself, and then NAME.2, NAME.3 and so on. Returns the one that was free.
fn move_to_free_name(from: Path, folder: Path, name: Str) -> Text {
  claim if succeeds {
    any io.rename_new(moved, to, _) returned _ { moved == from and to == file_in(folder, result) }
  }

  var candidate: Text = name, number = 1
  loop {
    io.rename_new(from, file_in(folder, candidate)) catch io.Error { reason: :exists, .. } {
      number += 1
      candidate = "{name.first_bytes(max_stem_bytes)}.{number}"
      continue
    }

    return candidate
  }
}
