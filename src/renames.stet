// Works out what moved tonight. All of the steps are here, in order, and the modules in renames/
// each have the rules for one of them.
import ./copies { File, Snapshot }
import ./memory { Memory }
import ./pasts { Leads }
import ./renames/folders
import ./renames/layout { Layout }
import ./renames/moves { Moved, Origins }
import ./renames/namesakes
import ./renames/pairing
import ./renames/templates

pub fn find(memory: Memory, tonight: Snapshot) -> Moved {
  layout = Layout(tonight, path => memory.is_new_name(path))
  (sources, origins, renamed_folders) = follow_unchanged(memory, tonight, layout)

  // Only the files that those don't account for are looked for by their file names.
  followed = find_followed(sources, origins, memory, tonight)
  vanished = namesakes.find_vanished(followed, memory, tonight)
  superseded = namesakes.find_superseded(vanished, sources, origins, memory, tonight)
  Moved { sources, origins, renamed_folders, layout, followed, vanished, superseded }
}

// Pairs the names that came with those that went, by their contents, and follows the folders that
// the pairs show to have moved. Returns a Moved's sources, origins and renamed folders.
fn follow_unchanged(
  memory: Memory,
  tonight: Snapshot,
  layout: Layout,
) -> (Map<Text, Text>, Origins, Set<(Text, Text)>) {
  found = pairing.find_candidates(memory, tonight)
  if found.departures.is_empty() and found.long_gone.is_empty() {
    return (Map(), memory.carried, Set())
  }

  var sources =
    pairing.find_sources(found.arrivals, found.departures, found.long_gone, memory.carried.by_path)
  templates.drop_invented(edit sources, found, memory, tonight, layout)
  folder_moves = folders.find_moves(sources, memory, layout)
  origins = folders.find_origins(folder_moves, memory, tonight)
  drop_changed(edit sources, found.arrivals, origins, memory, tonight, layout)
  (sources, origins, take folder_moves.renames)
}

// Drops the pairing of each arrival that proves to have a past of its own. A file that changed to
// some contents isn't where the other holder of those went.
fn drop_changed(
  edit sources: Map<Text, Text>,
  arrivals: [File],
  origins: Origins,
  memory: Memory,
  tonight: Snapshot,
  layout: Layout,
) {
  for file in arrivals {
    source = sources.get(file.path) else continue

    // Namesakes can't count yet, as which files vanished depends on the pairings that are kept.
    leads = Leads { source, origins: origins.of(file.path), has_namesake: false }
    past = pasts.past_of(file.path, file.stored, leads, memory, tonight, layout)
    if past is :edited | :returned(_, _) { _ = sources.swap_remove(file.path) }
  }
}

// Returns the old names whose files were seen to go elsewhere.
fn find_followed(
  sources: Map<Text, Text>,
  origins: Origins,
  memory: Memory,
  tonight: Snapshot,
) -> Set<Text> {
  var followed = Set<Text>()
  for _, from in sources { followed.add(from) }

  // A file that turned up where its folder went has moved too, even if it was edited on the way.
  for path, names in origins.by_path {
    if tonight.files.has(path) and not memory.last_night.files.has(path) { followed.extend(names) }
  }

  followed
}

// Returns what tonight's moves suggest about a name that holds these contents.
pub fn leads_to(path: Str, contents: Size, moved: Moved, memory: Memory) -> Leads {
  Leads {
    source: moved.sources.get(path),
    origins: moved.origins.of(path),
    has_namesake: namesakes.may_be_namesake(path, contents, moved, memory),
  }
}
