// What one night showed of the files that moved.
import ../copies { File, Snapshot }
import ./layout { Layout }

// The old names that the moves of folders lead to each path, whatever it holds now. There can be
// several, as when two folders are merged.
pub data Origins { by_path: Map<Text, List<Text>> = Map() }

pub fn Origins.add(edit self, path: Str, old_name: Str) {
  @by_path.get_or_insert(path, []).push_unique(old_name)
}

pub fn Origins.of(self, path: Str) -> [Text] { @by_path.get(path) else [] }

// Returns the origins that still have to be followed, as their files haven't turned up.
pub fn Origins.still_missing(self, missing: Set<Text>, tonight: Snapshot) -> Origins {
  var carried = Origins {}
  for path, names in @by_path {
    if tonight.files.has(path) { continue }
    for name in names {
      if missing.has(name) { carried.add(path, name) }
    }
  }

  carried
}

// The files that have gone since last night, and weren't seen to go elsewhere, by their file names.
pub type Vanished = Map<Text, List<File>>

// The files that moved since they were last seen.
pub data Moved {
  sources: Map<Text, Text>,  // the old path, by the new one
  origins: Origins,
  renamed_folders: Set<(Text, Text)>,
  layout: Layout,       // tonight's
  followed: Set<Text>,  // the old names whose files were seen to go elsewhere
  vanished: Vanished,
  superseded: List<Text>,  // the vanished names that a namesake may have taken the place of
}
