// Works out which folders moved, from the files that did, and where that leads their other files.
import ../causes { Rename }
import ../copies { Snapshot }
import ../memory { Memory }
import ../paths { folder_renames, folders_above, is_below, rebase }
import ./layout { Layout }
import ./moves { Origins }

// Blames a move on the highest folder that it fits, of those that are no longer there, or hold
// nothing but the deeper folder that it went to. That one has to be new since the file was last
// seen.
fn describe(from: Str, to: Str, tonight: Layout, is_new_folder: fn(Str) -> Bool) -> Rename {
  for (source, target) in reverse folder_renames(from, to) {
    is_renamed = tonight.files_in(source) == 0
      or (tonight.is_vacated(source, target)
        and tonight.unread_in(source) == tonight.unread_in(target)
        and is_new_folder(target))
    if is_renamed { return :folder(source, target) }
  }

  :file(from, to)
}

// Says what was renamed, given that a file went from one name to the other.
pub fn rename_of(from: Str, to: Str, memory: Memory, tonight: Layout) -> Rename {
  describe(from, to, tonight, folder => {
    tonight.is_all_new(folder)
      or (memory.sighting_of(from) is some(seen) and seen.night < memory.folders_begun[folder])
  })
}

// Where each folder's files went, or else where they came from.
pub type Routes { by_folder: Map<Text, Text> = Map() }

// Takes the number of files that link each pair of folders. A folder goes the way of the most.
fn Routes.new(pairs: Map<(Text, Text), Int>) -> Routes {
  var routes = Routes {}
  for pair in pairs.entry_list().sorted_by(pair => -pair.value) {
    if not routes.by_folder.has(pair.key.0) { routes.by_folder[pair.key.0] = pair.key.1 }
  }

  routes
}

// Follows the nearest folder above the path that has a route.
fn Routes.follow(self, path: Str) -> Text? {
  folder = try @nearest(path)
  rebase(path, folder, @by_folder[folder])
}

fn Routes.nearest(self, path: Str) -> Str? {
  for folder in folders_above(path) {
    if @by_folder.has(folder) { return folder }
  }

  none
}

// Follows a path that earlier moves led to. While files are still arriving in a deeper folder, one
// that's already in it doesn't go in again.
fn Routes.carry(self, path: Str) -> Text {
  folder = @nearest(path) else return path
  other = @by_folder[folder]
  if is_below(other, folder) and is_below(path, other) { path } else { rebase(path, folder, other) }
}

// It takes both to follow every file, as folders can be merged and split.
pub data FolderMoves {
  forward: Routes,             // from the folders that were renamed
  back: Routes,                // from the folders that files came to
  renames: Set<(Text, Text)>,  // the ones that are blamed
}

// Takes the old path of each file that moved, by its new one.
pub fn find_moves(sources: Map<Text, Text>, memory: Memory, tonight: Layout) -> FolderMoves {
  var forward = Map<(Text, Text), Int>(), back = Map<(Text, Text), Int>()
  var renames = Set<(Text, Text)>()
  for to, from in sources {
    pairs = folder_renames(from, to)
    for (source, target) in pairs { back.increment((target, source)) }
    :folder(renamed, new_name) = rename_of(from, to, memory, tonight) else continue
    renames.add((renamed, new_name))
    for (source, target) in pairs {
      if source.size >= renamed.size { forward.increment((source, target)) }
    }
  }

  FolderMoves { forward: Routes.new(forward), back: Routes.new(back), renames }
}

// Returns the old names that may have ended up at each path, if their files went along with their
// folders. Contents play no part, so this follows a file that changed or is missing too.
pub fn find_origins(moves: FolderMoves, memory: Memory, tonight: Snapshot) -> Origins {
  var origins = Origins {}

  // Each old name goes where most of its folder went, even one that earlier moves have carried.
  for path, _ in memory.last_night.files {
    if moves.forward.follow(path) is some(to) { origins.add(to, path) }
  }

  for path in memory.missing {
    if moves.forward.follow(path) is some(to) { origins.add(to, path) }
  }

  for path, names in memory.carried.by_path {
    for name in names { origins.add(moves.forward.carry(path), name) }
  }

  // Each name that last night lacked comes from where most of its folder came from.
  for path, _ in tonight.files {
    if memory.last_night.files.has(path) { continue }
    from = moves.back.follow(path) else continue
    for name in memory.carried.of(from) { origins.add(path, name) }
    if may_have_left(from, memory, tonight) { origins.add(path, from) }
  }

  origins
}

// Whether a file has left this name, or may have while it couldn't be examined.
fn may_have_left(path: Str, memory: Memory, tonight: Snapshot) -> Bool {
  match memory.past_of_name(path) {
    :stayed(before) | :returned(before, _) => tonight.has_lost(path, before.contents)
    :hidden => {
      // A place that was hidden before its file was last seen, under another name, hides nothing.
      carried = memory.carried.of(path)
      carried.is_empty()
        or carried.any(name => memory.was_unread_after(path, memory.last_seen[name].night))
    }
    :moved(_, _) | :edited | :unseen => false
  }
}
