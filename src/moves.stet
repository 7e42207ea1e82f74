// Works out which files moved where, from the names that went and the names that came.
import ./causes { Rename }
import ./copies { File, Snapshot }
import ./paths { file_name, folder_of, folders_above, is_below, rebase }

// Returns each renaming of a folder that would take a file from one path to the other, nearest
// first. So a/x/f to b/x/f gives a/x to b/x, and a to b.
fn folder_renames(from: Str, to: Str) -> List<(Text, Text)> {
  var renames = List<(Text, Text)>(), source = from, target = to
  while not source.is_empty() and file_name(source) == file_name(target) {
    source = folder_of(source)
    target = folder_of(target)
    renames.push((source, target))
  }

  renames
}

// What's below a folder, at any depth.
data Holding { files: Int = 0, new_names: Int = 0, unread: Int = 0 }

// What each folder of a snapshot holds.
pub type Layout { folders: Map<Text, Holding> = Map() }

pub fn Layout.new(snapshot: Snapshot, is_new_name: fn(Str) -> Bool) -> Layout {
  var layout = Layout {}
  var paths = List<Str>()
  for path, _ in snapshot.files { paths.push(path) }
  for siblings in paths.chunks_by(path => folder_of(path)) {
    new_names = siblings.count(path => is_new_name(path))
    for folder in folders_above(siblings[0]) {
      edit holding = layout.folders.get_or_insert(folder, Holding {})
      holding.files += siblings.size
      holding.new_names += new_names
    }
  }

  for path in snapshot.unread {
    for folder in folders_above(path) {
      layout.folders.get_or_insert(folder, Holding {}).unread += 1
    }
  }

  layout
}

pub fn Layout.files_in(self, folder: Str) -> Int { @folders.get(folder)?.files else 0 }

// Whether the folder holds files, and all of them have new names.
pub fn Layout.is_all_new(self, folder: Str) -> Bool {
  @folders.get(folder) is some(holding) and 0 < holding.files == holding.new_names
}

pub fn Layout.all_new_folders(self) -> List<Text> {
  @folders.keys().filter(folder => @is_all_new(folder))
}

// Whether a folder that may have been renamed holds no files, apart from those in its new place.
pub fn Layout.is_vacated(self, from: Str, to: Str) -> Bool {
  files = @files_in(from)
  files == 0 or (files == @files_in(to) and is_below(to, from))
}

// Blames a move on the highest folder that it fits, of those that are no longer there, or hold
// nothing but the deeper folder that it went to. That one has to be new since the file was last
// seen.
pub fn describe(from: Str, to: Str, tonight: Layout, is_new_folder: fn(Str) -> Bool) -> Rename {
  for (source, target) in reverse folder_renames(from, to) {
    is_renamed = tonight.files_in(source) == 0
      or (tonight.is_vacated(source, target)
        and tonight.folders[source].unread == tonight.folders[target].unread
        and is_new_folder(target))
    if is_renamed { return :folder(source, target) }
  }

  :file(from, to)
}

// Where each folder's files went, or else where they came from.
pub type Routes { by_folder: Map<Text, Text> = Map() }

// Takes the number of files that link each pair of folders. A folder goes the way of the most.
fn Routes.new(pairs: Map<(Text, Text), Int>) -> Routes {
  var routes = Routes {}
  for pair in pairs.entry_list().sorted_by(pair => -pair.value) {
    if not routes.by_folder.has(pair.key.0) { routes.by_folder[pair.key.0] = pair.key.1 }
  }

  routes
}

// Follows the nearest folder above the path that has a route.
pub fn Routes.follow(self, path: Str) -> Text? {
  folder = try @nearest(path)
  rebase(path, folder, @by_folder[folder])
}

fn Routes.nearest(self, path: Str) -> Str? {
  for folder in folders_above(path) {
    if @by_folder.has(folder) { return folder }
  }

  none
}

// Follows a path that earlier moves led to. While files are still arriving in a deeper folder, one
// that's already in it doesn't go in again.
pub fn Routes.carry(self, path: Str) -> Text {
  folder = @nearest(path) else return path
  other = @by_folder[folder]
  if is_below(other, folder) and is_below(path, other) { path } else { rebase(path, folder, other) }
}

// It takes both to follow every file, as folders can be merged and split.
pub data FolderMoves {
  forward: Routes,             // from the folders that were renamed
  back: Routes,                // from the folders that files came to
  renames: Set<(Text, Text)>,  // the ones that are blamed
}

// Takes the old path of each file that moved, by its new one.
pub fn find_folder_moves(
  sources: Map<Text, Text>,
  rename_of: fn(Str, Str) -> Rename,
) -> FolderMoves {
  var forward = Map<(Text, Text), Int>(), back = Map<(Text, Text), Int>()
  var renames = Set<(Text, Text)>()
  for to, from in sources {
    pairs = folder_renames(from, to)
    for (source, target) in pairs { back.increment((target, source)) }
    :folder(renamed, new_name) = rename_of(from, to) else continue
    renames.add((renamed, new_name))
    for (source, target) in pairs {
      if source.size >= renamed.size { forward.increment((source, target)) }
    }
  }

  FolderMoves { forward: Routes.new(forward), back: Routes.new(back), renames }
}

fn name_of(file: File) -> Text { file_name(file.path) }

type Pairing {
  sources: Map<Text, Text> = Map(),  // the old path, by the new one
  taken: Set<Text> = Set(),          // the old paths in `sources`
}

fn Pairing.add(edit self, from: Str, to: Str) {
  @sources[to] = from
  @taken.add(from)
}

fn Pairing.add_expected(
  edit self,
  long_gone: [File],
  arrivals: [File],
  expected: Map<Text, List<Text>>,
) {
  contents_at = Map.of(long_gone, file => (file.path, file.stored.contents))
  for file in arrivals {
    names = expected.get(file.path) else continue
    from = names.first_where(name => contents_at.get(name) == file.stored.contents) else continue
    if not @taken.has(from) { @add(from, file.path) }
  }
}

fn Pairing.add_unambiguous(edit self, departures: [File], long_gone: [File], arrivals: [File]) {
  departed = departures.group_by(file => file.stored.contents)
  namesakes = long_gone.group_by(file => (file.stored.contents, name_of(file)))
  for contents, arrived in arrivals.group_by(file => file.stored.contents) {
    [to] = arrived else continue
    candidates = departed.get(contents) else namesakes.get((contents, name_of(to)))
    if candidates is some([from]) and not @sources.has(to.path) and not @taken.has(from.path) {
      @add(from.path, to.path)
    }
  }
}

// Supposes that a file with twins went along with the other files of its folder.
fn Pairing.add_by_folder(edit self, departures: [File], arrivals: [File]) {
  var old_folders = Map<Text, Text>()
  for to, from in @sources {
    for (source, target) in folder_renames(from, to) { old_folders[target] = source }
  }

  contents_at = Map.of(departures, file => (file.path, file.stored.contents))
  for file in arrivals {
    if @sources.has(file.path) { continue }
    for folder in folders_above(file.path) {
      old_folder = old_folders.get(folder) else continue
      from = rebase(file.path, folder, old_folder)
      if contents_at.get(from) == file.stored.contents and not @taken.has(from) {
        @add(from, file.path)
        break
      }
    }
  }
}

// Pairs what's left in the order given, among files that have the same contents and `label`.
fn Pairing.add_in_order(edit self, departures: [File], arrivals: [File], label: fn(File) -> Text) {
  var waiting = Map<(Size, Text), Deque<Text>>()
  for file in arrivals {
    if @sources.has(file.path) { continue }
    waiting.get_or_insert((file.stored.contents, label(file)), Deque()).push_back(file.path)
  }

  for file in departures {
    if @taken.has(file.path) { continue }
    edit paths = waiting.get((file.stored.contents, label(file))) else continue
    @add(file.path, paths.pop_front() else continue)
  }
}

// Returns the old path of each arrival that has one. A departure explains one arrival at most, and
// only one with the same contents. `long_gone` are the files that left before last night, as when a
// folder is renamed around an incomplete night. They count only if the file's own name is the same.
// `expected` lists those whose folders have already moved, by the paths that they would have now.
pub fn find_sources(
  arrivals: [File],
  departures: [File],
  long_gone: [File],
  expected: Map<Text, List<Text>> = Map(),
) -> Map<Text, Text> {
  var pairing = Pairing {}
  pairing.add_expected(long_gone, arrivals, expected)
  pairing.add_unambiguous(departures, long_gone, arrivals)
  pairing.add_by_folder(departures + long_gone, arrivals)
  pairing.add_in_order(departures, arrivals, name_of)
  pairing.add_in_order(departures, arrivals, _ => "")
  pairing.add_in_order(long_gone, arrivals, name_of)
  pairing.sources
}

// Pairs more arrivals, each with the first departure that `fits`, of those that are still free and
// have its contents and file name.
pub fn add_sources_where(
  edit sources: Map<Text, Text>,
  arrivals: [File],
  departures: [File],
  fits: fn(Str, Str) -> Bool,
) {
  taken = Set.of(sources.values())
  var free = departures
    .filter(file => not taken.has(file.path))
    .group_by(file => (file.stored.contents, name_of(file)))
  for file in arrivals {
    if sources.has(file.path) { continue }
    edit namesakes = free.get((file.stored.contents, name_of(file))) else continue
    at = namesakes.find_where(from => fits(from.path, file.path)) else continue
    sources[file.path] = namesakes.remove(at).path
  }
}
