import ../samples { stored }

fn files(listed: [(Str, Int)]) -> List<File> {
  listed.map(((path, contents)) => File { path, stored: stored(0, Size(contents)) })
}

test "twins follow their own folders, even when those change places in the order" {
  sources = find_sources(
    files([("y/contract", 0), ("y/novel", 2), ("z/contract", 0), ("z/poems", 1)]),
    files([("a/contract", 0), ("a/poems", 1), ("b/contract", 0), ("b/novel", 2)]),
    [],
    Map(),
  )

  expect sources.get("y/contract") == "b/contract" and sources.get("z/contract") == "a/contract"
}

test "a twin that keeps its own name is the one that moved" {
  sources = find_sources(files([("b/copy", 0), ("b/f", 0)]), files([("a/f", 0)]), [], Map())
  expect sources.entry_list().size == 1 and sources.get("b/f") == "a/f"
}

test "a file that's long gone is found only under its own name" {
  sources =
    find_sources(files([("b/f", 0), ("b/h", 1)]), [], files([("a/f", 0), ("a/g", 1)]), Map())
  expect sources.entry_list().size == 1 and sources.get("b/f") == "a/f"
}

type Few = Int where 0 <= it <= 2

fn files_below(top: Str, drawn: [(Few, Few, Few)]) -> List<File> {
  by_path = Map.of(drawn, ((folder, name, contents)) => ("{top}{folder}/{name}", contents))
  by_path.map((path, contents) => File { path, stored: stored(0, contents) })
}

test "as many are paired as can be, one to one, and only with the same contents" (
  came: List<(Few, Few, Few)>,
  went: List<(Few, Few, Few)>,
) {
  arrivals = files_below("new", came)
  departures = files_below("old", went)
  sources = find_sources(arrivals, departures, [], Map())
  expect Set.of(sources.values()).size == sources.size
  for contents in 0..3 {
    arrived = arrivals.filter(file => file.stored.contents == contents)
    departed = departures.filter(file => file.stored.contents == contents)
    found = arrived.filter_map(file => sources.get(file.path))
    expect found.size == min(arrived.size, departed.size)
    expect found.all(path => departed.any(file => file.path == path))
  }
}
