// Decides where each of tonight's files was before. What a name itself shows comes first, since a
// rename is only a guess.
import ./causes { Past }
import ./copies { File, Snapshot, Stored }
import ./history { may_be_edited, shows }
import ./ledger { is_unchanged }
import ./memory { Memory }
import ./renames/folders { rename_of }
import ./renames/layout { Layout }

// What tonight's renames suggest about one name.
pub data Leads {
  source: Str?,        // the old name that it was paired with
  origins: [Text],     // the old names that the moves of folders lead to it
  has_namesake: Bool,  // whether it may be a file that vanished tonight, and changed on the way
}

// Returns the file that this name was paired with. That only counts if this name wasn't missing or
// hidden, and the contents have left the other since anything was last seen here.
fn source_of(path: Str, contents: Size, leads: Leads, memory: Memory, tonight: Snapshot) -> File? {
  claim if result is not none {
    not memory.may_have_changed(path, contents)
      and not may_be_edited(memory.history, tonight, path, contents)
  }

  from = try leads.source
  if memory.missing.has(path) or memory.last_night.is_unread(path) { return none }
  seen = try memory.sighting_of(from)
  has_left_since = seen.stored.contents == contents
    and tonight.has_lost(from, contents)
    and (memory.sighting_of(path)?.night else -1) < seen.night
  if has_left_since { File { path: from, stored: seen.stored } } else { none }
}

// The past of a file that may have gone from one name to the other, on any night that it was
// missed.
fn past_of_old_name(from: Str, to: Str, memory: Memory) -> Past {
  past = memory.past_of_name(from)
  if past is :returned(_, night) and memory.was_unread_after(to, night) { :hidden } else { past }
}

// Returns :edited or :hidden if the file would be let off under one of its old names, since it's
// then let off in its renamed folder too.
fn doubt_from_origins(path: Str, contents: Size, origins: [Text], memory: Memory) -> Past? {
  for origin in origins {
    match past_of_old_name(origin, path, memory) {
      :stayed(before) | :returned(before, _) if before.contents != contents => return :edited
      :hidden => return :hidden
      else => {}
    }
  }

  none
}

// Returns where the file that's now at this path was before tonight, which decides whether its copy
// is charged, and to what. The first of these that applies is the answer:
// 1. The name was there last night, or it was hidden and no rename explains it.
// 2. The file may have changed as it moved, with its folder or by itself.
// 3. It was renamed.
// 4. The name is back after some nights away, or it's new.
pub fn past_of(
  path: Str,
  now: Stored,
  leads: Leads,
  memory: Memory,
  tonight: Snapshot,
  layout: Layout,
) -> Past {
  claim shows(memory.history, path, result)
  claim if is_unchanged(result, now) {
    not may_be_edited(memory.history, tonight, path, now.contents)
  }

  claim if is_unchanged(result, now) { not memory.may_have_changed(path, now.contents) }
  claim if memory.last_night.files.get(path) is some(before) { result == :stayed(before) }

  own = memory.past_of_name(path)
  if own is :stayed(_) { return own }
  source = source_of(path, now.contents, leads, memory, tonight)
  if own is :hidden and source is none { return own }

  if doubt_from_origins(path, now.contents, leads.origins, memory) is some(doubt) { return doubt }
  if leads.has_namesake { return :edited }

  if source is some(from) {
    if past_of_old_name(from.path, path, memory) is :hidden { return :hidden }
    return :moved(from.stored, rename_of(from.path, path, memory, layout))
  }

  if own is not :unseen { return own }

  // The name's last file may only have seemed to move, as when a twin of it turned up elsewhere.
  seen = memory.last_seen.get(path) else return :unseen
  memory.past_since(path, seen)
}
