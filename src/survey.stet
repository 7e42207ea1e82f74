// Follows each file through the snapshots, oldest first, and enters each new copy in the ledger.
import ./causes { is_borne_out }
import ./copies { File, Night, Snapshot, Stored }
import ./history { may_be_edited, shows, shows_cause }
import ./ledger { Entry, Ledger, Name, is_unchanged }
import ./memory { Memory }
import ./pasts { Leads, past_of }
import ./paths { file_name }
import ./renames/folders { FolderMoves, find_folder_moves }
import ./renames/layout { Layout }
import ./renames/moves { Moved, Origins }
import ./renames/pairing
import ./renames/templates

pub type Survey { pub readonly memory: Memory, pub readonly ledger: Ledger }

pub fn Survey.new() -> Survey { Survey { memory: Memory.new(), ledger: Ledger.new() } }

fn Survey.find_moved(self, tonight: Snapshot) -> Moved {
  var moved = @find_renames(tonight)
  for _, from in moved.sources { moved.followed.add(from) }

  // A file that turned up where its folder went has moved too, even if it was edited on the way.
  for path, names in moved.origins.by_path {
    if tonight.files.has(path) and not @memory.last_night.files.has(path) {
      moved.followed.extend(names)
    }
  }

  for path, stored in @memory.last_night.files {
    if tonight.files.has(path) or moved.followed.has(path) or tonight.is_unread(path) { continue }
    moved.vanished.get_or_insert(file_name(path), []).push(File { path, stored })
  }

  moved.superseded = @find_superseded(tonight, moved)
  moved
}

// Whether a rename or an incomplete night explains a name that last night didn't have.
fn Survey.is_explained(self, path: Str, moved: Moved) -> Bool {
  if moved.sources.get(path) is some(from) { return not @memory.superseded.has(from) }
  @memory.missing.has(path) and not @memory.superseded.has(path)
}

// Whether the name may be that of a file that vanished tonight, and has changed on the way.
fn Survey.may_be_namesake(self, path: Str, contents: Size, moved: Moved) -> Bool {
  namesakes = moved.vanished.get(file_name(path)) else return false
  not @is_explained(path, moved) and namesakes.any(file => file.stored.contents != contents)
}

// Returns the names that vanished tonight, if there's an unexplained namesake for each of them. One
// new client's notes don't supersede all of those that an incomplete night left out.
fn Survey.find_superseded(self, tonight: Snapshot, moved: Moved) -> List<Text> {
  if moved.vanished.is_empty() { return [] }
  var newcomers = Map<Text, Int>()
  for path, _ in tonight.files {
    if @memory.last_night.files.has(path) or @is_explained(path, moved) { continue }
    came_with_folder = moved.origins.of(path).any(name => not @memory.superseded.has(name))
    if not came_with_folder { newcomers.increment(file_name(path)) }
  }

  var superseded = List<Text>()
  for name, files in moved.vanished {
    if files.size <= (newcomers.get(name) else 0) { superseded += files.map(file => file.path) }
  }

  superseded
}

fn Survey.find_renames(self, tonight: Snapshot) -> Moved {
  candidates = pairing.find_candidates(@memory, tonight)
  (arrivals, departures, long_gone) =
    (candidates.arrivals, candidates.departures, candidates.long_gone)
  var moved = Moved {
    origins: @memory.carried,
    layout: Layout(tonight, path => @memory.is_new_name(path)),
  }

  if departures.is_empty() and long_gone.is_empty() { return moved }

  // The last to leave is the likeliest.
  moved.sources = pairing.find_sources(arrivals, departures, long_gone, @memory.carried.by_path)
  templates.drop_invented(edit moved.sources, candidates, @memory, tonight, moved.layout)
  folders = find_folder_moves(moved.sources, @memory, moved.layout)
  moved.origins = @find_origins(tonight, folders)
  moved.renamed_folders = folders.renames

  // A file that changed to some contents isn't where the other holder of those went.
  for file in arrivals {
    source = moved.sources.get(file.path) else continue
    leads = Leads { source, origins: moved.origins.of(file.path), has_namesake: false }
    past = past_of(file.path, file.stored, leads, @memory, tonight, moved.layout)
    if past is :edited | :returned(_, _) { _ = moved.sources.swap_remove(file.path) }
  }

  moved
}

fn Survey.find_origins(self, tonight: Snapshot, folders: FolderMoves) -> Origins {
  var origins = Origins {}
  for path, _ in @memory.last_night.files {
    if folders.forward.follow(path) is some(to) { origins.add(to, path) }
  }

  for path in @memory.missing {
    if folders.forward.follow(path) is some(to) { origins.add(to, path) }
  }

  for path, names in @memory.carried.by_path {
    for name in names { origins.add(folders.forward.carry(path), name) }
  }

  for path, _ in tonight.files {
    if @memory.last_night.files.has(path) { continue }
    from = folders.back.follow(path) else continue
    carried = @memory.carried.of(from)
    for name in carried { origins.add(path, name) }
    may_have_left = match @memory.past_of_name(from) {
      :stayed(before) | :returned(before, _) => tonight.has_lost(from, before.contents)
      // A place that was hidden before its file was last seen, under another name, hides nothing.
      :hidden => carried.is_empty()
        or carried.any(name => @memory.was_unread_after(from, @memory.last_seen[name].night))
      :moved(_, _) | :edited | :unseen => false
    }

    if may_have_left { origins.add(path, from) }
  }

  origins
}

// A copy that no earlier night had, with all of its names.
data Fresh { stored: Stored, names: List<Name> }

fn Survey.find_fresh(self, tonight: Snapshot, moved: Moved) -> Map<Size, Fresh> {
  claim every id, fresh in result { fresh.stored.id == id }
  claim every path, stored in tonight.files {
    @ledger.has(stored)
      or (result.get(stored.id) is some(fresh) and any name in fresh.names { name.path == path })
  }

  claim every _, fresh in result {
    every name in fresh.names {
      if is_unchanged(name.past, fresh.stored) {
        not @memory.may_have_changed(name.path, fresh.stored.contents)
          and not may_be_edited(@memory.history, tonight, name.path, fresh.stored.contents)
      }
    }
  }

  claim every _, fresh in result {
    every name in fresh.names { shows(@memory.history, name.path, name.past) }
  }

  claim every id, fresh in result {
    (any _, stored in tonight.files { stored == fresh.stored }) and every name in fresh.names {
      tonight.files.get(name.path)?.id == id
        and if @memory.last_night.files.get(name.path) is some(before) {
          name.past == :stayed(before)
        }
    }
  }

  var by_id = Map<Size, Fresh>()
  for path, stored in tonight.files {
    if @ledger.has(stored) { continue }
    edit fresh = by_id.get_or_insert(stored.id, Fresh { stored, names: [] })
    leads = Leads {
      source: moved.sources.get(path),
      origins: moved.origins.of(path),
      has_namesake: @may_be_namesake(path, fresh.stored.contents, moved),
    }

    past = past_of(path, fresh.stored, leads, @memory, tonight, moved.layout)
    fresh.names.push(Name { path, past })
  }

  by_id
}

// Whether the entry is for a fresh copy, and is charged only if all of that one's names are
// unchanged.
spec fn is_fair(entry: Entry, by_id: Map<Size, Fresh>) -> Bool {
  by_id.get(entry.id) is some(fresh)
    and entry.contents == fresh.stored.contents
    and (entry.verdict is not :needless(_)
      or every name in fresh.names { is_unchanged(name.past, fresh.stored) })
}

// Whether the entry is charged if it has to be, and then to a cause that one of its names bears
// out.
spec fn is_founded(entry: Entry, fresh: Fresh, night: Night, earlier: [Entry]) -> Bool {
  if entry.verdict is :needless(charge) {
    return charge.night == night and any name in fresh.names {
      name.path == charge.path and is_borne_out(charge.cause, name.past, fresh.stored)
    }
  }

  fresh.stored.size == 0
    or (every other in earlier { other.contents != fresh.stored.contents })
    or any name in fresh.names { not is_unchanged(name.past, fresh.stored) }
}

fn enter_all(edit book: Ledger, night: Night, by_id: Map<Size, Fresh>) {
  proved require every id, fresh in by_id { fresh.stored.id == id }
  spec earlier = old book.entries
  claim earlier.is_prefix_of(book.entries)
  claim every id, _ in by_id {
    any entry in book.entries { entry.id == id }
  }

  claim every i in earlier.size..book.entries.size { is_fair(book.entries[i], by_id) }
  claim every i in earlier.size..book.entries.size {
    by_id.get(book.entries[i].id) is some(fresh)
      and is_founded(book.entries[i], fresh, night, earlier)
  }

  for _, fresh in by_id { book.enter(night, fresh.stored, fresh.names) }
}

pub fn Survey.add(edit self, take tonight: Snapshot) {
  spec earlier = old @ledger.entries
  claim earlier.is_prefix_of(@ledger.entries)
  claim every _, stored in (old tonight).files { @ledger.has(stored) }
  claim identical(@memory.last_night, old tonight)
  claim identical(@memory.history, old @memory.history + [old tonight])

  // A copy isn't charged if the file really changed, under any of its names.
  claim every entry in @ledger.entries[earlier.size..] {
    every path, stored in (old tonight).files {
      if stored.id == entry.id and entry.verdict is :needless(_) {
        not (old @memory).may_have_changed(path, entry.contents)
          and not may_be_edited(old @memory.history, old tonight, path, entry.contents)
      }
    }
  }

  // A charge is for a name that the copy has tonight, and the earlier snapshots bear out its cause.
  claim every entry in @ledger.entries[earlier.size..] {
    if entry.verdict is :needless(charge) {
      charge.night == old @memory.nights
        and (old tonight).files.get(charge.path)?.id == entry.id
        and any _, stored in (old tonight).files {
          stored.id == entry.id
            and shows_cause(old @memory.history, charge.path, charge.cause, stored)
        }
    }
  }

  // A new copy of stored contents is charged if all of its names held those contents last night.
  claim every entry in @ledger.entries[earlier.size..] {
    entry.verdict is :needless(_)
      or (every other in earlier { other.contents != entry.contents })
      or any path, stored in (old tonight).files {
        stored.id == entry.id
          and (stored.size == 0
            or (old @memory.last_night).files.get(path)?.contents != entry.contents)
      }
  }

  moved = @find_moved(tonight)
  by_id = @find_fresh(tonight, moved)
  enter_all(edit @ledger, @memory.nights, by_id)
  @memory.move_on(tonight, moved)
}
