// Paths from the top of a snapshot. A folder's has no closing slash, and the top is "".

pub fn folder_of(path: Str) -> Str {
  (before, after) = path.cut_last('/')
  if after is none { "" } else { before }
}

pub fn file_name(path: Str) -> Str { path.cut_last('/').1 else path }

// Whether the path is `place` itself, or is somewhere below it.
pub spec fn is_within(path: Str, place: Str) -> Bool {
  place.size == 0
    or place == path
    or (place.size < path.size and path.starts_with(place) and path.bytes[place.size] == '/')
}

// Returns the folders that hold a path, from the nearest up to "".
pub fn folders_above(path: Str) -> List<Str> {
  claim every place: Str {
    is_within(path, place) == (place == path or result.has(place))
  }

  var folders = List<Str>(), rest = path
  while not rest.is_empty() {
    invariant rest == path or folders.has(rest)
    invariant every place: Str {
      if is_within(path, place) {
        place == path or folders.has(place) or is_within(rest, place)
      }
    }

    rest = folder_of(rest)
    folders.push(rest)
  }

  folders
}

pub fn is_below(path: Str, folder: Str) -> Bool { folders_above(path).has(folder) }

// Returns the path that's in the same place below `to` as this one is below `from`.
pub fn rebase(path: Str, from: Str, to: Str) -> Text {
  below = path[from.size..].trim_prefix("/")
  if to.is_empty() { "{below}" } else { "{to}/{below}" }
}

// Returns each renaming of a folder that would take a file from one path to the other, nearest
// first. So a/x/f to b/x/f gives a/x to b/x, and a to b.
pub fn folder_renames(from: Str, to: Str) -> List<(Text, Text)> {
  var renames = List<(Text, Text)>(), source = from, target = to
  while not source.is_empty() and file_name(source) == file_name(target) {
    source = folder_of(source)
    target = folder_of(target)
    renames.push((source, target))
  }

  renames
}
