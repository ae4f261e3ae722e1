import file_details
import system { FakeDisk }

const folders = Folders { drop: "drop", archive: "archive", rejects: "rejects" }

with Fs, Disk, FileInfo, FileControl = FakeDisk.new()

fn deliver(name: Str, contents: Str) -> Arrival {
  io.make_folders("drop")
  io.save("drop/{name}", contents)
  folders.arrivals().first_where(arrival => arrival.name == name) else panic("it was just saved")
}

test "folders, links and temporary files aren't arrivals" {
  for name in ["a.cav", ".b.cav", "c.cav~", "old/d.cav"] { Fs.files["drop/{name}"] = [] }
  file_details.make_symlink("a.cav", "drop/link")
  expect folders.arrivals().map(arrival => arrival.name) == ["a.cav"]
}

test "a name that's taken gets a number, and nothing is replaced" {
  expect folders.move_out(deliver("a", "first"), :archive, "first") == "a"
  expect folders.move_out(deliver("a", "second"), :archive, "second") == "a.2"
  expect folders.move_out(deliver("a", "third"), :archive, "third") == "a.3"
  expect folders.move_out(deliver("a", "fourth"), :rejects, "fourth") == "a"
  expect io.read_text("archive/a") == "first" and io.read_text("archive/a.2") == "second"
  expect Fs.files.keys().sorted() == ["archive/a", "archive/a.2", "archive/a.3", "rejects/a"]
}

test "the longest name can get a number too" {
  name = "x".repeat(255)
  expect folders.move_out(deliver(name, "first"), :archive, "first") == name
  expect folders.move_out(deliver(name, "second"), :archive, "second") == "{"x".repeat(230)}.2"
}

test "a file that was replaced since it was listed stays" {
  listed = deliver("a", "first")
  _ = deliver("a", "second")
  expect folders.move_out(listed, :archive, "first") is none
  expect Fs.rename never called and FileControl.rename_new_in never called
}

test "a file that's open for writing stays" {
  listed = deliver("a", "first")
  file = io.open_to_write("drop/a")
  expect folders.move_out(listed, :archive, "first") is none
  file.close()
  expect folders.move_out(listed, :archive, "first") == "a"
}

test "a file that can't be moved on is put back" {
  listed = deliver("a", "first")
  io.make_folders("archive")
  file_details.chmod("archive", 0o555)
  expect folders.move_out(listed, :archive, "first") fails io.Error { reason: :denied, .. }
  expect Fs.files.keys() == ["drop/a"]
}

test "a held file is listed first, and a newer one of its name can't replace it" {
  Fs.files["drop/.cavity-intake/a"] = "older".bytes
  Fs.files["drop/a"] = "newer".bytes
  [held, newer] = folders.arrivals() else panic("there are two files")
  expect folders.move_out(newer, :archive, "newer") fails io.Error { reason: :exists, .. }

  expect folders.move_out(held, :archive, "older") == "a"
    and folders.move_out(newer, :archive, "newer") == "a.2"
  expect io.read_text("archive/a") == "older" and io.read_text("archive/a.2") == "newer"
}

// Names are made of these, and the last says whether the file is still being written.
table Piece  | spelling: Str | is_temporary: Bool {
  scan       | ".cav"        | false
  tmp        | ".tmp"        | true
  tmp_upper  | ".TMP"        | true
  part       | ".part"       | true
  part_mixed | ".pArT"       | true
  tilde      | "~"           | true
  no_dot     | "part"        | false
  longer     | ".tmpl"       | false
  number     | ".2"          | false
}

test "a file is left for its writer just if its name has a temporary ending" {
  ending = each(Piece.all)
  name = "a{each(Piece.all).spelling}{ending.spelling}"
  Fs.files["drop/{name}"] = []
  expect folders.arrivals().is_empty() == ending.is_temporary
}

test "a file that a crash left held is listed until it leaves, whatever stops its move" {
  name = "a{each(Piece.all.filter(piece => piece is not :tilde)).spelling}"
  Fs.files["drop/.cavity-intake/{name}"] = "first".bytes
  [held] = folders.arrivals() else panic("it's listed")

  io.make_folders("archive")
  if each(false, true) {
    expect folders.move_out(held, :archive, "other") is none
  } else {
    file_details.chmod("archive", 0o555)
    expect folders.move_out(held, :archive, "first") fails io.Error { reason: :denied, .. }
    file_details.chmod("archive", 0o755)
  }

  [again] = folders.arrivals() else panic("it's still listed")
  expect folders.move_out(again, :archive, "first") == name
}
