// Keeps a template from inventing a rename. Contents that stay put under one name, as a blank
// contract does, can be copied into any folder, so they say little about where another one went.
import ../causes { Rename }
import ../copies { File, Night, Snapshot }
import ../memory { Memory }
import ../paths { file_name, folder_of, folders_above, rebase }
import ./folders { rename_of }
import ./layout { Layout }
import ./pairing { Candidates, add_sources_where }

data LastFiles { night: Night, paths: List<Str> }

// The files that each folder held, on the last night that it held any.
type OldFolders { by_path: Map<Str, LastFiles> }

// Has at least the folders that held files on that night or since.
fn OldFolders.new(memory: Memory, since: Night) -> OldFolders {
  var names = List<(Str, Night)>()
  for path, _ in memory.last_night.files { names.push((path, memory.nights - 1)) }
  for path, seen in memory.last_seen {
    if seen.night >= since { names.push((path, seen.night)) }
  }

  var by_path = Map<Str, LastFiles>()
  for (path, night) in names.sorted_by(((_, night)) => -night) {
    for folder in folders_above(path) {
      edit last = by_path.get_or_insert(folder, LastFiles { night, paths: [] })
      if last.night == night { last.paths.push(path) }
    }
  }

  OldFolders { by_path }
}

// Whether a template is enough to show the rename. For a folder's, at least half of its files must
// have a file at their place in the new one.
fn OldFolders.bears_out(self, rename: Rename, tonight: Snapshot, layout: Layout) -> Bool {
  :folder(from, to) = rename else return true
  paths = @by_path[from].paths
  layout.files_in(to) * 2 >= paths.size
    and paths.count(path => tonight.files.has(rebase(path, from, to))) * 2 >= paths.size
}

// Leaves out the departures from folders that seem deleted, as most of their file names didn't
// arrive anywhere. That saves trying each deleted folder against each new one.
fn OldFolders.without_deleted(
  self,
  departures: [File],
  arrivals: [File],
  layout: Layout,
) -> List<File> {
  names = Set.of(arrivals.map(file => file_name(file.path)))
  deleted = Set.of(@by_path.filter_map((folder, last) => {
    arrived = last.paths.count(path => names.has(file_name(path)))
    if layout.files_in(folder) == 0 and arrived * 2 < last.paths.size { folder } else { none }
  }))

  departures.filter(file => not deleted.has(folder_of(file.path)))
}

// Returns the new names that each folder's rename accounts for, where a template is all that shows
// it.
fn find_doubtful(
  sources: Map<Text, Text>,
  templates: Set<Size>,
  memory: Memory,
  tonight: Snapshot,
  layout: Layout,
) -> Map<Rename, List<Text>> {
  if templates.is_empty() { return Map() }
  var arrivals = sources.keys().group_by(to => rename_of(sources[to], to, memory, layout))
  arrivals.retain((rename, paths) => {
    :folder(from, to) = rename else return false
    contents = tonight.files[paths[0]].contents
    was_shown_before = memory.spans.is_open(from, to)
      or paths.any(path => memory.carried.of(path).has(sources[path]))
    not was_shown_before
      and templates.has(contents)
      and paths.all(path => tonight.files[path].contents == contents)
  })

  arrivals
}

// Takes the old path of each file that seemed to move, by its new one. Drops the pairings that
// would have a template invent a folder's rename, and pairs those arrivals again where it can.
pub fn drop_invented(
  edit sources: Map<Text, Text>,
  candidates: Candidates,
  memory: Memory,
  tonight: Snapshot,
  layout: Layout,
) {
  doubtful = find_doubtful(sources, candidates.templates, memory, tonight, layout)
  earliest = doubtful.filter_map((_, paths) => memory.sighting_of(sources[paths[0]])?.night).min()
    else return
  old_folders = OldFolders(memory, earliest)
  for rename, paths in doubtful {
    if old_folders.bears_out(rename, tonight, layout) { continue }
    for path in paths { _ = sources.swap_remove(path) }
  }

  // Twins that left on one night were paired in order, which may have passed over the right one.
  add_sources_where(
    edit sources,
    candidates.arrivals.filter(file => candidates.templates.has(file.stored.contents)),
    old_folders.without_deleted(candidates.departures, candidates.arrivals, layout),
    (from, to) => old_folders.bears_out(rename_of(from, to, memory, layout), tonight, layout),
  )
}
