import ./samples { holding, stored }

fn files(listed: [(Str, Int)]) -> List<File> {
  listed.map(((path, contents)) => File { path, stored: stored(0, Size(contents)) })
}

// Takes tonight's files as words. All of their folders are new.
fn described(from: Str, to: Str, tonight: Str) -> Rename {
  describe(from, to, Layout(holding(tonight.words().list()), _ => true), _ => true)
}

expect described("a/x/f", "b/x/f", "b/x/f") == :folder("a", "b")
expect described("a/x/f", "b/x/f", "a/g b/x/f") == :folder("a/x", "b/x")
expect described("a/f", "old/a/f", "g old/a/f") == :folder("a", "old/a")
expect described("a/f", "old/a/f", "old/a/f") == :folder("", "old")
expect described("a/f", "f", "f") == :folder("a", "")
expect described("a/f", "b/f", "a/g b/f") == :file("a/f", "b/f")
expect described("a/f", "b/g", "b/g") == :file("a/f", "b/g")

test "twins follow their own folders, even when those change places in the order" {
  sources = find_sources(
    files([("y/contract", 0), ("y/novel", 2), ("z/contract", 0), ("z/poems", 1)]),
    files([("a/contract", 0), ("a/poems", 1), ("b/contract", 0), ("b/novel", 2)]),
    [],
  )

  expect sources.get("y/contract") == "b/contract" and sources.get("z/contract") == "a/contract"
}

test "a twin that keeps its own name is the one that moved" {
  sources = find_sources(files([("b/copy", 0), ("b/f", 0)]), files([("a/f", 0)]), [])
  expect sources.entry_list().size == 1 and sources.get("b/f") == "a/f"
}

test "a file that's long gone is found only under its own name" {
  sources = find_sources(files([("b/f", 0), ("b/h", 1)]), [], files([("a/f", 0), ("a/g", 1)]))
  expect sources.entry_list().size == 1 and sources.get("b/f") == "a/f"
}

type Few = Int where 0 <= it <= 2

fn files_below(top: Str, drawn: [(Few, Few, Few)]) -> List<File> {
  by_path = Map.of(drawn, ((folder, name, contents)) => ("{top}{folder}/{name}", contents))
  by_path.map((path, contents) => File { path, stored: stored(0, contents) })
}

test "as many are paired as can be, one to one, and only with the same contents" (
  came: List<(Few, Few, Few)>,
  went: List<(Few, Few, Few)>,
) {
  arrivals = files_below("new", came)
  departures = files_below("old", went)
  sources = find_sources(arrivals, departures, [])
  expect Set.of(sources.values()).size == sources.size
  for contents in 0..3 {
    arrived = arrivals.filter(file => file.stored.contents == contents)
    departed = departures.filter(file => file.stored.contents == contents)
    found = arrived.filter_map(file => sources.get(file.path))
    expect found.size == min(arrived.size, departed.size)
    expect found.all(path => departed.any(file => file.path == path))
  }
}
