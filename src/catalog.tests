import system { FakeDisk }

with Fs, Disk, FileInfo, FileControl = FakeDisk.new()

fn write(files: [(Str, Str)]) {
  for (path, text) in files { Fs.write_file(path, text) }
}

test "hard links are one copy, and equal bytes are the same contents" {
  write([("1/a", "one"), ("1/b", "two"), ("2/b", "two"), ("2/c", "one")])
  file_details.make_hard_link("1/a", "2/a")
  var catalog = Catalog.new()
  first = catalog.read("1").files
  second = catalog.read("2").files
  expect first["a"] == second["a"]
  expect first["a"].contents != first["b"].contents
  expect first["b"].id != second["b"].id and first["b"].contents == second["b"].contents
  expect second["c"].contents == first["a"].contents
  expect catalog.problems.is_empty()
}

test "symbolic links and pipes are passed over" {
  write([("1/folder/a", "one")])
  file_details.make_symlink("folder", "1/link")
  file_details.make_pipe("1/pipe", 0o600)
  var catalog = Catalog.new()
  expect catalog.read("1").files.keys() == ["folder/a"]
}

test "a file is read only if another has its size, and one that can't be is reported once" {
  write([("1/a", "one"), ("1/b", "two"), ("1/c", "three"), ("2/a", "one")])
  file_details.make_hard_link("1/b", "2/b")
  file_details.chmod("1/b", 0)
  file_details.chmod("1/c", 0)
  var catalog = Catalog.new()
  expect catalog.read("1").unread.keys() == ["b"]
  expect catalog.read("2").unread.keys() == ["b"]
  expect catalog.problems == [io.Error { path: "1/b", reason: :denied }]
}

test "a folder or a snapshot that can't be listed is marked as unread" {
  write([("1/a/f", "one"), ("1/b/f", "three")])
  file_details.chmod("1/a", 0)
  var catalog = Catalog.new()
  snapshot = catalog.read("1")
  expect snapshot.unread.keys() == ["a"] and snapshot.files.keys() == ["b/f"]
  expect catalog.read("2").unread.keys() == [""]
  expect catalog.problems.map(e => e.path) == ["1/a", "2"]
}

test "a file that's rewritten after it was listed isn't taken for a copy" {
  write([("1/a", "one"), ("2/a", "two")])
  var catalog = Catalog.new()
  first = catalog.read("1").files["a"]
  io.save("1/a", "two")
  expect catalog.read("2").files["a"].contents != first.contents
  expect catalog.problems == [io.Error { path: "1/a", reason: :changed }]
}
