import system { FakeDisk, FileTime }

with Fs, Disk, FileInfo, FileControl = FakeDisk.new()

fn write(files: [(Str, Str)]) {
  for (path, text) in files { Fs.write_file(path, text) }
}

test "hard links are one copy, and equal bytes are the same contents" {
  write([("1/a", "one"), ("1/b", "two"), ("2/b", "two"), ("2/c", "one")])
  file_details.make_hard_link("1/a", "2/a")
  var catalog = Catalog.new()
  first = catalog.read("1").files
  second = catalog.read("2").files
  expect first["a"] == second["a"]
  expect first["a"].contents != first["b"].contents
  expect first["b"].id != second["b"].id and first["b"].contents == second["b"].contents
  expect second["c"].contents == first["a"].contents
  expect catalog.problems.is_empty()
}

test "symbolic links and pipes are passed over" {
  write([("1/folder/a", "one")])
  file_details.make_symlink("folder", "1/link")
  file_details.make_pipe("1/pipe", 0o600)
  var catalog = Catalog.new()
  expect catalog.read("1").files.keys() == ["folder/a"]
}

test "a file is read only if another has its size, and one that can't be is reported once" {
  write([("1/a", "one"), ("1/b", "two"), ("1/c", "three"), ("2/a", "one")])
  file_details.make_hard_link("1/b", "2/b")
  file_details.chmod("1/b", 0)
  file_details.chmod("1/c", 0)
  var catalog = Catalog.new()
  expect catalog.read("1").unread.keys() == ["b"]
  expect catalog.read("2").unread.keys() == ["b"]
  expect catalog.problems == [io.Error { path: "1/b", reason: :denied }]
}

test "a folder or a snapshot that can't be listed is marked as unread" {
  write([("1/a/f", "one"), ("1/b/f", "three")])
  file_details.chmod("1/a", 0)
  var catalog = Catalog.new()
  snapshot = catalog.read("1")
  expect snapshot.unread.keys() == ["a"] and snapshot.files.keys() == ["b/f"]
  expect catalog.read("2").unread.keys() == [""]
  expect catalog.problems.map(e => e.path) == ["1/a", "2"]
}

test "a file that's rewritten after it was listed isn't taken for a copy" {
  write([("1/a", "one"), ("2/a", "two")])
  var catalog = Catalog.new()
  first = catalog.read("1").files["a"]
  io.save("1/a", "two")
  expect catalog.read("2").files["a"].contents != first.contents
  expect catalog.problems == [io.Error { path: "1/a", reason: :changed }]
}

test "one byte tells contents apart, wherever it is" {
  draft = List.filled(70_000, u8('a'))
  var edited = copy draft
  edited[each(0, 64, 4095, 65_535, 65_536, 69_999)] = 'b'
  for (path, bytes) in [("1/a", draft), ("2/a", edited), ("2/b", draft)] {
    Fs.write_file(path, bytes)
  }

  var catalog = Catalog.new()
  first = catalog.read("1").files["a"]
  second = catalog.read("2").files
  expect second["a"].contents != first.contents and second["b"].contents == first.contents
}

test "a copy has its file's size, time, mode and owner, and costs its blocks" {
  write([("1/a", "one"), ("1/empty", "")])
  time = FileTime.from_seconds(1234, 56)
  file_details.chown("1/a", 1001, 20)
  file_details.chmod("1/a", 0o2750)
  file_details.set_times("1/a", time, FileTime.from_seconds(9))
  var catalog = Catalog.new()
  files = catalog.read("1").files
  expect files["a"] is Stored { size: 3, cost: 512, mode: 0o2750, .. }
  expect files["a"].modified == time
  expect files["a"].owner == Owner { user: 1001, group: 20 }
  expect files["empty"] is Stored { size: 0, cost: 0, .. }
}

// Gives every regular file the same inode number, which FakeDisk never does by itself.
type OneInodeNumber {}

fn renumbered(found: Metadata) -> Metadata {
  if found.kind == :file { Metadata { ..found, inode: 7 } } else { found }
}

OneInodeNumber is FileInfo {
  fn stat(self, at: system.At, follow: Bool) -> FileInfo.stat {
    match FileInfo.stat(at, follow) {
      :ok(found) => :ok(renumbered(found))
      :failed(reason) => :failed(reason)
    }
  }

  fn stat_of(self, f: system.OpenFile) -> FileInfo.stat_of {
    match FileInfo.stat_of(f) {
      :ok(found) => :ok(renumbered(found))
      :failed(reason) => :failed(reason)
    }
  }

  forward id_of, open_parent, read_folder, read_names, read_link_in, disk_space, get_attribute
  forward read_attributes, check_access, has_writer_in, real_path_of, take_cause, forget_causes
  forward are_new_files_private
}

fn store(path: Path, text: Str, seconds: Int = 0) {
  Fs.write_file("{path}", [])
  io.save(path, text)  // This gives it a new inode.
  file_details.set_times(path, FileTime.from_seconds(seconds), FileTime.from_seconds(0))
}

test "files on two disks are two copies, though they have one inode number" {
  io.make_folders("2")
  Fs.mount("2")
  store("1/a", "one")
  store("2/a", "one")
  with FileInfo = OneInodeNumber {} {
    var catalog = Catalog.new()
    first = catalog.read("1").files["a"]
    second = catalog.read("2").files["a"]
    expect first.id != second.id and first.device != second.device
    expect first.contents == second.contents
    expect catalog.problems.is_empty()
  }
}

test "a reused inode number is noticed by its size alone, or by its time alone" {
  (text, seconds) = each(("three", 0), ("two", 60), ("three", 60))
  store("1/a", "one")
  store("2/a", text, seconds)
  with FileInfo = OneInodeNumber {} {
    var catalog = Catalog.new()
    expect catalog.read("1").files.keys() == ["a"]
    second = catalog.read("2")
    expect second.files.is_empty() and second.unread.keys() == ["a"]
    expect catalog.problems == [io.Error { path: "2/a", reason: :changed }]
  }
}

test "a file that's written in place after it was listed is noticed by its size or its time" {
  (text, seconds) = each(("three", 0), ("two", 60))
  store("1/a", "one")
  store("2/a", "two")
  var catalog = Catalog.new()
  first = catalog.read("1").files["a"]
  io.open_to_write("1/a").write_at(0, text)
  file_details.set_times("1/a", FileTime.from_seconds(seconds), FileTime.from_seconds(0))
  expect catalog.read("2").files["a"].contents != first.contents
  expect catalog.problems == [io.Error { path: "1/a", reason: :changed }]
}

test "a file that's replaced by one of the same size and time is noticed" {
  store("1/a", "one")
  store("2/a", "two")
  var catalog = Catalog.new()
  first = catalog.read("1").files["a"]
  store("1/a", "two")
  expect catalog.read("2").files["a"].contents != first.contents
  expect catalog.problems == [io.Error { path: "1/a", reason: :changed }]
}

test "files that can be listed but not examined are marked as unread" {
  write([("1/a/f", "one")])
  file_details.chmod("1/a", 0o400)
  var catalog = Catalog.new()
  snapshot = catalog.read("1")
  expect snapshot.files.is_empty() and snapshot.unread.keys() == ["a/f"]
  expect catalog.problems == [io.Error { path: "1/a/f", reason: :denied }]
}

test "a file that vanishes or becomes a pipe as it's listed is reported, and marked as unread" {
  write([("1/a", "one")])
  file_details.make_pipe("pipe", 0o600)
  vanishes = each(true, false)
  pipe = FileInfo.stat(:path("pipe"), false)
  FileInfo.stat.answer_next(if vanishes { :failed(:missing) } else { pipe })
  var catalog = Catalog.new()
  expect catalog.read("1").unread.keys() == ["a"]
  expect catalog.problems
    == [io.Error { path: "1/a", reason: if vanishes { :missing } else { :changed } }]
}
