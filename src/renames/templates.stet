// Keeps a template from inventing a rename. Contents that stay put under one name, as a blank
// contract does, can be copied into any folder, so they say little about where another one went.
import ../causes { Rename }
import ../copies { File, Night, Snapshot }
import ./layout { Layout }
import ../paths { file_name, folder_of, folders_above, rebase }

data LastFiles { night: Night, paths: List<Str> }

// The files that each folder held, on the last night that it held any.
pub type OldFolders { by_path: Map<Str, LastFiles> }

// Takes names, with the last night on which each was seen.
pub fn OldFolders.new(names: [(Str, Night)]) -> OldFolders {
  var by_path = Map<Str, LastFiles>()
  for (path, night) in names.sorted_by(((_, night)) => -night) {
    for folder in folders_above(path) {
      edit last = by_path.get_or_insert(folder, LastFiles { night, paths: [] })
      if last.night == night { last.paths.push(path) }
    }
  }

  OldFolders { by_path }
}

// Whether a template is enough to show the rename. For a folder's, at least half of its files must
// have a file at their place in the new one.
pub fn OldFolders.bears_out(self, rename: Rename, tonight: Snapshot, layout: Layout) -> Bool {
  :folder(from, to) = rename else return true
  paths = @by_path[from].paths
  layout.files_in(to) * 2 >= paths.size
    and paths.count(path => tonight.files.has(rebase(path, from, to))) * 2 >= paths.size
}

// Leaves out the departures from folders that seem deleted, as most of their file names didn't
// arrive anywhere. That saves trying each deleted folder against each new one.
pub fn OldFolders.without_deleted(
  self,
  departures: [File],
  arrivals: [File],
  layout: Layout,
) -> List<File> {
  names = Set.of(arrivals.map(file => file_name(file.path)))
  deleted = Set.of(@by_path.filter_map((folder, last) => {
    arrived = last.paths.count(path => names.has(file_name(path)))
    if layout.files_in(folder) == 0 and arrived * 2 < last.paths.size { folder } else { none }
  }))

  departures.filter(file => not deleted.has(folder_of(file.path)))
}
