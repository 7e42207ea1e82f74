// The words for events and their causes. `names` are the snapshots' names, oldest first.
import system { FileTime }
import ./causes { Cause, is_rounding, nanos_between, nanos_per_second }
import ./copies { Night }
import ./events { Event, Kind, Mishap }
import ./ledger { Appearance }
import ./outlook { Group }
import ./places { Share }
import ./recurrence { Mark }

table kind_title(kind: Kind) -> Str {
  :times       => "Shifted times"
  :modes       => "Changed modes"
  :owners      => "Changed owners"
  :renames     => "Renamed folders or files"
  :incomplete  => "Incomplete previous night"
  :unexplained => "Unexplained"
}

fn mishap_title(mishap: Mishap) -> Text {
  match mishap {
    :zone_shift(_) => "Shifted times, as by a time zone or summer time"
    :rounded_times => "Shifted times, as by rounding on another kind of disk"
    :renamed_folder(_, _) => "Renamed folder"
    :moved_files => "Renamed or moved files"
    :reset_times | :modes | :owners | :incomplete | :unexplained =>
      kind_title(events.kind_of(mishap))
  }
}

table unexplained_title(mark: Mark) -> Str {
  :unmarked         => "UNEXPLAINED"
  :nightly or :both => "UNEXPLAINED, NIGHTLY"
  :on_and_off       => "UNEXPLAINED, ON AND OFF"
}

fn where_it_recurs(event: Event) -> Str {
  if recurrence.recurs_here(event) { "" } else { " on the whole drive" }
}

// Takes an event with just the copies that are counted.
pub fn title(event: Event) -> Text {
  match event.heading {
    :once(_, mishap) => "ONE-TIME: {mishap_title(mishap)}"
    :nightly(kind) => "NIGHTLY{where_it_recurs(event)}: {kind_title(kind)}"
    :on_and_off(mishap) => "ON AND OFF{where_it_recurs(event)}: {mishap_title(mishap)}"
    :unexplained => unexplained_title(recurrence.mark_of(event))
  }
}

pub fn block_title(group: Group) -> Text {
  match group {
    :at_work(event) => "STILL AT WORK: Event {event + 1}"
    :not_waste => "NOT WASTE: New and changed files"
    :set_aside => "SET ASIDE: Not expected again"
  }
}

pub table fix(kind: Kind) -> Str {
  :times       => "stop what touches these files, or give rsync --checksum --no-times"
  :modes       => "stop what changes the modes, or give rsync --no-perms"
  :owners      => "stop what changes the owners, or give rsync --no-owner --no-group"
  :renames     => "file things before their first backup, or leave out the folder that they wait in"
  :incomplete  => "give rsync a --link-dest for each of several recent snapshots"
  :unexplained => "look for duplicates, and check that --link-dest names the last snapshot"
}

pub fn when(listed: [Appearance], names: [Text]) -> Text {
  nights = Set.of(listed.map(one => one.night)).keys().sorted()
  latest: Night = names.size - 1
  (first, last) = (nights[0], nights[nights.size - 1])
  ending = if last == latest { " (the latest)" } else { "" }
  if first == last { return "{names[first]}{ending}" }
  "{nights.size} of {names.size} nights, from {names[first]} to {names[last]}{ending}"
}

const units: [(Str, Int); 4] = [("day", 86_400), ("hour", 3600), ("minute", 60), ("second", 1)]

// Amounts that aren't round are given roughly, so that a nightly job's all read alike.
fn time_shift(from: FileTime, to: FileTime) -> Text {
  direction = if to > from { "later" } else { "earlier" }
  if is_rounding(from, to) { return "under 2 seconds {direction}" }
  nanos = if to > from { nanos_between(from, to) } else { nanos_between(to, from) }
  if events.mishap_of(:shifted_time(from, to)) is :zone_shift(seconds) {
    return "{(seconds.abs() / 60).with_noun("minute")} {direction}"
  }

  (unit, seconds) = units.first_where(((_, length)) => nanos >= i128(length) * nanos_per_second)
    else panic("a shift that isn't rounding is over a second")
  unit_nanos = i128(seconds) * nanos_per_second
  amount = Int((nanos + unit_nanos / 2) / unit_nanos).with_noun(unit)
  if nanos % unit_nanos == 0 { "{amount} {direction}" } else { "about {amount} {direction}" }
}

pub fn folder(path: Str) -> Text {
  if path.is_empty() { "./" } else { "{path}/" }
}

pub fn place(share: Share) -> Text {
  if not share.place.is_folder { return share.place.path }
  if share.is_rest { "rest of {folder(share.place.path)}" } else { folder(share.place.path) }
}

// Says what the snapshots show.
pub fn evidence(cause: Cause, names: [Text]) -> Text {
  match cause {
    :shifted_time(from, to) => time_shift(from, to)
    :changed_mode(from, to) => "mode {from.to_radix(8, 3)} became {to.to_radix(8, 3)}"
    :changed_owner(from, to) => "owner {from.user}:{from.group} became {to.user}:{to.group}"
    :renamed(:folder(from, to)) => "{folder(from)} became {folder(to)}"
    :renamed(:file(from, to)) => "{from} became {to}"
    :incomplete_night(last_seen) => "left out of the backup from {names[last_seen + 1]}"
    :unexplained(clue) => clue.description
  }
}
