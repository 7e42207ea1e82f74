// What the survey remembers of earlier nights: the latest snapshot, and the names that it lacks.
import ./causes { Past }
import ./copies { Night, Snapshot, Stored }
import ./history { shows }
import ./paths { folders_above }
import ./renames/moves { Moved, Origins }
import ./renames/spans { Spans }

pub data Sighting { stored: Stored, night: Night }

pub type Memory {
  pub readonly nights: Size = 0,
  pub readonly last_night: Snapshot,
  // Every name that an earlier night had, and last night didn't.
  pub readonly last_seen: Map<Text, Sighting> = Map(),
  // Those names, apart from the ones whose files seemed to move.
  pub readonly missing: Set<Text> = Set(),
  // The missing names whose files may have changed and moved, as a namesake came when they went.
  pub readonly superseded: Set<Text> = Set(),
  // The missing names whose folders have moved since, by the names that they would have now.
  pub readonly carried: Origins = Origins {},
  pub readonly spans: Spans,
  // The latest night on which all of each folder's files had new names.
  pub readonly folders_begun: Map<Text, Night> = Map(),
  // The latest night on which each path couldn't be examined.
  pub readonly last_unread: Map<Text, Night> = Map(),
  pub readonly history: ProofOnly<List<Snapshot>> = proof_only([]),
}
  claim @history.size == @nights
  claim if @nights == 0 {
    @last_night.files.is_empty()
  } else {
    identical(@last_night, @history[@nights - 1])
  }
  claim every path, seen in @last_seen {
    seen.night < @nights - 1
      and @history[seen.night].files.get(path) == seen.stored
      and every later in seen.night + 1..@nights { not @history[later].files.has(path) }
  }
  claim every night in 0..@nights {
    every path, _ in @history[night].files { @last_night.files.has(path) or @last_seen.has(path) }
  }
  claim every night in 0..@nights {
    every place in @history[night].unread {
      @last_unread.get(place) is some(last) and night <= last
    }
  }

pub fn Memory.new() -> Memory {
  Memory { last_night: Snapshot { files: Map() }, spans: Spans.new() }
}

// Whether the name is neither last night's nor one that was expected back.
pub fn Memory.is_new_name(self, path: Str) -> Bool {
  not @last_night.files.has(path) and not @missing.has(path)
}

// Visits last night's files, and then the missing ones, each with the night when it was last seen.
pub fn Memory.each_expected(self, visit: fn(Str, Stored, Night)) {
  for path, stored in @last_night.files { visit(path, stored, @nights - 1) }
  for path in @missing {
    seen = @last_seen[path]
    visit(path, seen.stored, seen.night)
  }
}

// Returns what the name last held, and when.
pub fn Memory.sighting_of(self, path: Str) -> Sighting? {
  stored = @last_night.files.get(path) else return @last_seen.get(path)
  Sighting { stored, night: @nights - 1 }
}

pub fn Memory.was_unread_after(self, path: Str, night: Night) -> Bool {
  claim result or every later in night + 1..@nights { not @history[later].hides(path) }

  if @last_unread.is_empty() { return false }
  (@last_unread.get(path) else 0) > night
    or folders_above(path).any(folder => (@last_unread.get(folder) else 0) > night)
}

// Returns the past of a name that has been away since this sighting.
pub fn Memory.past_since(self, path: Str, seen: Sighting) -> Past {
  if @was_unread_after(path, seen.night) { :hidden } else { :returned(seen.stored, seen.night) }
}

// Returns what a name itself shows of its file's past, before renames are looked for.
pub fn Memory.past_of_name(self, path: Str) -> Past {
  claim shows(@history, path, result)

  if @last_night.files.get(path) is some(before) { return :stayed(before) }
  if @last_night.is_unread(path) { return :hidden }
  if not @missing.has(path) {
    return if @last_unread.has(path) { :hidden } else { :unseen }
  }

  @past_since(path, @last_seen[path])
}

// Whether the name last held other contents, or has since been in a part that couldn't be examined.
pub spec fn Memory.may_have_changed(self, path: Str, contents: Size) -> Bool {
  if @last_night.files.get(path) is some(before) { return before.contents != contents }
  @last_night.hides(path)
    or (@missing.has(path)
      and @last_seen.get(path) is some(seen)
      and (seen.stored.contents != contents
        or any night in seen.night + 1..@nights { @history[night].hides(path) }))
}

spec fn is_kept_or_new(
  path: Str,
  seen: Sighting,
  before: Map<Text, Sighting>,
  night: Night,
  last_night: Snapshot,
) -> Bool {
  before.get(path) == seen
    or (last_night.files.get(path) == seen.stored and seen.night == night - 1)
}

// Takes the names that were absent before `night`, and leaves those that are absent after it.
fn update_last_seen(
  edit last_seen: Map<Text, Sighting>,
  night: Night,
  last_night: Snapshot,
  tonight: Snapshot,
) {
  proved require night > 0 or last_night.files.is_empty()
  spec before = old last_seen
  claim every path, seen in last_seen { is_kept_or_new(path, seen, before, night, last_night) }
  claim every path: Text {
    last_seen.has(path)
      == ((before.has(path) or last_night.files.has(path)) and not tonight.files.has(path))
  }

  for path, stored in last_night.files {
    invariant every name: Text {
      last_seen.has(name)
        == (before.has(name)
          or (last_night.files.has(name) and not _rest.has(name) and not tonight.files.has(name)))
    }

    if not tonight.files.has(path) { last_seen[path] = Sighting { stored, night: night - 1 } }
  }

  last_seen.retain((path, _) => not tonight.files.has(path))
}

fn update_missing(edit missing: Set<Text>, last_night: Snapshot, tonight: Snapshot, moved: Moved) {
  for path, _ in last_night.files {
    if not tonight.files.has(path) { missing.add(path) }
  }

  for path in moved.followed { _ = missing.swap_remove(path) }
  missing.retain(path => not tonight.files.has(path))
}

fn mark_unread(edit last_unread: Map<Text, Night>, night: Night, tonight: Snapshot) {
  claim every path: Text {
    last_unread.get(path)
      == if tonight.unread.has(path) { night } else { (old last_unread).get(path) }
  }

  for path in tonight.unread { last_unread[path] = night }
}

// Makes tonight the last night, and remembers what it lacked or hid.
pub fn Memory.move_on(edit self, take tonight: Snapshot, moved: Moved) {
  claim identical(@last_night, old tonight)
  claim identical(@history, old @history + [old tonight])

  update_last_seen(edit @last_seen, @nights, @last_night, tonight)
  update_missing(edit @missing, @last_night, tonight, moved)
  @superseded.extend(moved.superseded)
  @superseded.retain(path => @missing.has(path))
  @carried = moved.origins.still_missing(@missing, tonight)
  for folder in moved.layout.all_new_folders() { @folders_begun[folder] = @nights }
  @spans.add(@nights, moved.renamed_folders, moved.layout)
  mark_unread(edit @last_unread, @nights, tonight)
  @history = proof_only(@history + [tonight])
  @last_night = tonight
  @nights += 1
}
