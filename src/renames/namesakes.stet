// Follows a file that changes as it moves alone, by its file name, which is all that's left of it.
import ../copies { File, Snapshot }
import ../memory { Memory }
import ../paths { file_name }
import ./moves { Moved, Origins, Vanished }

// Takes the old names whose files were seen to go elsewhere.
pub fn find_vanished(followed: Set<Text>, memory: Memory, tonight: Snapshot) -> Vanished {
  var vanished: Vanished = Map()
  for path, stored in memory.last_night.files {
    if tonight.files.has(path) or followed.has(path) or tonight.is_unread(path) { continue }
    vanished.get_or_insert(file_name(path), []).push(File { path, stored })
  }

  vanished
}

// Whether a rename or an incomplete night explains a name that last night didn't have.
fn is_explained(path: Str, sources: Map<Text, Text>, memory: Memory) -> Bool {
  if sources.get(path) is some(from) { return not memory.superseded.has(from) }
  memory.missing.has(path) and not memory.superseded.has(path)
}

// Whether the name may be that of a file that vanished tonight, and has changed on the way.
pub fn may_be_namesake(path: Str, contents: Size, moved: Moved, memory: Memory) -> Bool {
  namesakes = moved.vanished.get(file_name(path)) else return false
  not is_explained(path, moved.sources, memory)
    and namesakes.any(file => file.stored.contents != contents)
}

// Returns the names that vanished tonight, if there's an unexplained namesake for each of them. One
// new client's notes don't supersede all of those that an incomplete night left out.
pub fn find_superseded(
  vanished: Vanished,
  sources: Map<Text, Text>,
  origins: Origins,
  memory: Memory,
  tonight: Snapshot,
) -> List<Text> {
  if vanished.is_empty() { return [] }
  var newcomers = Map<Text, Int>()
  for path, _ in tonight.files {
    if memory.last_night.files.has(path) or is_explained(path, sources, memory) { continue }
    came_with_folder = origins.of(path).any(name => not memory.superseded.has(name))
    if not came_with_folder { newcomers.increment(file_name(path)) }
  }

  var superseded = List<Text>()
  for name, files in vanished {
    if files.size <= (newcomers.get(name) else 0) { superseded += files.map(file => file.path) }
  }

  superseded
}
