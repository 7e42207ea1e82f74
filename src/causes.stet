// Why a file's unchanged contents were stored afresh.
import system { FileTime }
import ./copies { Night, Owner, Stored }

pub type Rename = folder(from: Text, to: Text) | file(from: Text, to: Text)

// Where a file was before tonight.
pub type Past =
  | stayed(before: Stored)                      // under this name last night
  | returned(before: Stored, last_seen: Night)  // under this name once, but not last night
  | moved(before: Stored, rename: Rename)       // under another name, with the same contents
  | edited                                      // under another name, with other contents
  | hidden                                      // its place couldn't be examined, since it was seen
  | unseen

// The little that's known about a copy that no event explains.
pub table Clue  | description: Str {
  no_difference | "same name, time, mode and owner as the night before"
  other_disk    | "on a different file system from the copy before"
  new_name      | "a new name for contents that were already stored"
}

pub type Cause =
  | shifted_time(from: FileTime, to: FileTime)
  | changed_mode(from: Int, to: Int)
  | changed_owner(from: Owner, to: Owner)
  | renamed(Rename)
  | incomplete_night(last_seen: Night)
  | unexplained(Clue)

pub const nanos_per_second = 1_000_000_000

pub fn nanos_between(from: FileTime, to: FileTime) -> i128 {
  seconds = i128(to.seconds) - i128(from.seconds)
  seconds * nanos_per_second + i128(to.subsecond_nanos) - i128(from.subsecond_nanos)
}

// FAT keeps times to two seconds, and no common file system is coarser.
pub fn is_rounding(from: FileTime, to: FileTime) -> Bool {
  -2 * nanos_per_second < nanos_between(from, to) < 2 * nanos_per_second
}

// Returns what kept `now` from being a link to `before`. Many backup tools overlook a time that was
// only rounded, so that's blamed last.
fn difference(before: Stored, now: Stored) -> Cause? {
  shift = Cause.shifted_time(before.modified, now.modified)
  if before.device != now.device { return :unexplained(:other_disk) }
  if before.modified != now.modified and not is_rounding(before.modified, now.modified) {
    return shift
  }

  if before.mode != now.mode { return :changed_mode(before.mode, now.mode) }
  if before.owner != now.owner { return :changed_owner(before.owner, now.owner) }
  if before.modified != now.modified { shift } else { none }
}

// The copy that this name held when it was last seen.
pub spec fn last_held(past: Past) -> Stored? {
  match past {
    :stayed(before) | :returned(before, _) => before
    :moved(_, _) | :edited | :hidden | :unseen => none
  }
}

// The copy that the file had before tonight, under any name.
pub fn earlier_copy(past: Past) -> Stored? {
  match past {
    :stayed(before) | :returned(before, _) | :moved(before, _) => before
    :edited | :hidden | :unseen => none
  }
}

spec fn looks_alike(a: Stored, b: Stored) -> Bool {
  a.modified == b.modified and a.mode == b.mode and a.owner == b.owner
}

// Whether the snapshots show what the cause says.
pub spec fn is_borne_out(cause: Cause, past: Past, now: Stored) -> Bool {
  match cause {
    :shifted_time(from, to) => last_held(past) is some(before)
      and from == before.modified
      and to == now.modified
      and from != to
    :changed_mode(from, to) =>
      last_held(past) is some(before) and from == before.mode and to == now.mode and from != to
    :changed_owner(from, to) =>
      last_held(past) is some(before) and from == before.owner and to == now.owner and from != to
    :renamed(rename) => past is :moved(_, seen) and seen == rename
    :incomplete_night(night) =>
      past is :returned(before, last_seen) and last_seen == night and looks_alike(before, now)
    :unexplained(:other_disk) => last_held(past) is some(before) and before.device != now.device
    :unexplained(:no_difference) => past is :stayed(before) and looks_alike(before, now)
    :unexplained(:new_name) => past is :unseen
  }
}

// Returns none if the file isn't known to be unchanged, so that there's nothing to explain.
pub fn explain(past: Past, now: Stored) -> Cause? {
  claim (result is none)
    == (past is :edited | :hidden
      or (last_held(past) is some(before) and before.contents != now.contents))
  claim if result is some(cause) { is_borne_out(cause, past, now) }

  match past {
    :stayed(before) | :returned(before, _) if before.contents != now.contents => none
    :stayed(before) => difference(before, now) else :unexplained(:no_difference)
    // A file that came back different would have been stored afresh after a complete night too.
    :returned(before, last_seen) => difference(before, now) else :incomplete_night(last_seen)
    :moved(_, rename) => Cause.renamed(rename)
    :edited | :hidden => none
    :unseen => Cause.unexplained(:new_name)
  }
}
