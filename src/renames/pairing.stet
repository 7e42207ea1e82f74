// Guesses which files moved where, from the names that went and the names that came.
import ../copies { File, Snapshot }
import ../memory { Memory }
import ../paths { file_name, folder_renames, folders_above, rebase }

// The files that may be either end of a rename. Only contents that arrive tonight are here.
pub data Candidates {
  arrivals: List<File>,    // under new names
  departures: List<File>,  // that left their names since last night
  long_gone: List<File>,   // that left before, the latest first, as that's the likeliest
  templates: Set<Size>,    // the contents that arrive, and also stay put
}

pub fn find_candidates(memory: Memory, tonight: Snapshot) -> Candidates {
  var arrivals = List<File>(), departures = List<File>(), long_gone = List<File>()
  for path, stored in tonight.files {
    if stored.size > 0 and memory.is_new_name(path) { arrivals.push(File { path, stored }) }
  }

  arrived = Set.of(arrivals.map(file => file.stored.contents))
  var templates = Set<Size>()
  memory.each_expected((path, stored, night) => {
    if not arrived.has(stored.contents) { return }
    if not tonight.has_lost(path, stored.contents) {
      templates.add(stored.contents)
    } else if night == memory.nights - 1 {
      departures.push(File { path, stored })
    } else {
      long_gone.push(File { path, stored })
    }
  })

  long_gone.sort_by(file => -memory.last_seen[file.path].night)
  Candidates { arrivals, departures, long_gone, templates }
}

fn name_of(file: File) -> Text { file_name(file.path) }

type Pairing {
  sources: Map<Text, Text> = Map(),  // the old path, by the new one
  taken: Set<Text> = Set(),          // the old paths in `sources`
}

fn Pairing.add(edit self, from: Str, to: Str) {
  @sources[to] = from
  @taken.add(from)
}

fn Pairing.add_expected(
  edit self,
  long_gone: [File],
  arrivals: [File],
  expected: Map<Text, List<Text>>,
) {
  contents_at = Map.of(long_gone, file => (file.path, file.stored.contents))
  for file in arrivals {
    names = expected.get(file.path) else continue
    from = names.first_where(name => contents_at.get(name) == file.stored.contents) else continue
    if not @taken.has(from) { @add(from, file.path) }
  }
}

fn Pairing.add_unambiguous(edit self, departures: [File], long_gone: [File], arrivals: [File]) {
  departed = departures.group_by(file => file.stored.contents)
  namesakes = long_gone.group_by(file => (file.stored.contents, name_of(file)))
  for contents, arrived in arrivals.group_by(file => file.stored.contents) {
    [to] = arrived else continue
    candidates = departed.get(contents) else namesakes.get((contents, name_of(to)))
    if candidates is some([from]) and not @sources.has(to.path) and not @taken.has(from.path) {
      @add(from.path, to.path)
    }
  }
}

// Supposes that a file with twins went along with the other files of its folder.
fn Pairing.add_by_folder(edit self, departures: [File], arrivals: [File]) {
  var old_folders = Map<Text, Text>()
  for to, from in @sources {
    for (source, target) in folder_renames(from, to) { old_folders[target] = source }
  }

  contents_at = Map.of(departures, file => (file.path, file.stored.contents))
  for file in arrivals {
    if @sources.has(file.path) { continue }
    for folder in folders_above(file.path) {
      old_folder = old_folders.get(folder) else continue
      from = rebase(file.path, folder, old_folder)
      if contents_at.get(from) == file.stored.contents and not @taken.has(from) {
        @add(from, file.path)
        break
      }
    }
  }
}

// Pairs what's left in the order given, among files that have the same contents and `label`.
fn Pairing.add_in_order(edit self, departures: [File], arrivals: [File], label: fn(File) -> Text) {
  var waiting = Map<(Size, Text), Deque<Text>>()
  for file in arrivals {
    if @sources.has(file.path) { continue }
    waiting.get_or_insert((file.stored.contents, label(file)), Deque()).push_back(file.path)
  }

  for file in departures {
    if @taken.has(file.path) { continue }
    edit paths = waiting.get((file.stored.contents, label(file))) else continue
    @add(file.path, paths.pop_front() else continue)
  }
}

// Returns the old path of each arrival that has one. A departure explains one arrival at most, and
// only one with the same contents. `long_gone` are the files that left before last night, as when a
// folder is renamed around an incomplete night. They count only if the file's own name is the same.
// `expected` lists those whose folders have already moved, by the paths that they would have now.
pub fn find_sources(
  arrivals: [File],
  departures: [File],
  long_gone: [File],
  expected: Map<Text, List<Text>>,
) -> Map<Text, Text> {
  var pairing = Pairing {}
  pairing.add_expected(long_gone, arrivals, expected)
  pairing.add_unambiguous(departures, long_gone, arrivals)
  pairing.add_by_folder(departures + long_gone, arrivals)
  pairing.add_in_order(departures, arrivals, name_of)
  pairing.add_in_order(departures, arrivals, _ => "")
  pairing.add_in_order(long_gone, arrivals, name_of)
  pairing.sources
}

// Pairs more arrivals, each with the first departure that `fits`, of those that are still free and
// have its contents and file name.
pub fn add_sources_where(
  edit sources: Map<Text, Text>,
  arrivals: [File],
  departures: [File],
  fits: fn(Str, Str) -> Bool,
) {
  taken = Set.of(sources.values())
  var free = departures
    .filter(file => not taken.has(file.path))
    .group_by(file => (file.stored.contents, name_of(file)))
  for file in arrivals {
    if sources.has(file.path) { continue }
    edit namesakes = free.get((file.stored.contents, name_of(file))) else continue
    at = namesakes.find_where(from => fits(from.path, file.path)) else continue
    sources[file.path] = namesakes.remove(at).path
  }
}
