// Values for the other tests to start from.
import system { FileTime }
import ./causes { Cause }
import ./copies { Night, Owner, Snapshot, Stored }
import ./ledger { Charge, Entry, Verdict }

pub fn stored(id: Size, contents: Size, seconds: Int = 0, mode: Int = 0o644) -> Stored {
  Stored {
    id,
    contents,
    size: 1000,
    cost: 4096,
    modified: FileTime.from_seconds(seconds),
    mode,
    owner: Owner { user: 1000, group: 1000 },
    device: 1,
  }
}

// A snapshot that has just these names.
pub fn holding(paths: [Str]) -> Snapshot {
  Snapshot { files: Map.of(paths, path => ("{path}", stored(0, 0))) }
}

pub fn shifted(seconds: Int) -> Cause {
  :shifted_time(FileTime.from_seconds(0), FileTime.from_seconds(seconds))
}

pub const chown = Cause.changed_owner(Owner { user: 0, group: 0 }, Owner { user: 1, group: 1 })

pub fn charge(
  night: Night,
  path: Str = "f",
  cost: Size = 1,
  cause: Cause = :unexplained(:new_name),
  file: Size = 0,
  first_stored: Night = 0,
) -> Charge {
  Charge { night, path, cause, cost, file, first_stored }
}

// Charges `count` files, numbered from `file`, on each of the nights.
pub fn hits(nights: [Night], cause: Cause, file: Size = 0, count: Size = 1) -> List<Charge> {
  nights.flat_map(night => {
    List.filled_by(count, offset => charge(night, cause: cause, file: file + offset))
  })
}

// Its first name isn't the one that a sample charge has, so a test can tell them apart.
pub fn entry(night: Night, cost: Size, verdict: Verdict = :first, id: Size = 0) -> Entry {
  Entry { id, contents: 0, cost, night, first_name: "first name", verdict }
}

pub fn charged_entry(charged: Charge, id: Size = 0) -> Entry {
  entry(charged.night, charged.cost, :needless(charged), id)
}
