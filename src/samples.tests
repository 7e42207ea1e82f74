// Values for the other tests to start from.
import system { FileTime }
import ./copies { Owner, Stored }

pub fn stored(id: Size, contents: Size, seconds: Int = 0, mode: Int = 0o644) -> Stored {
  Stored {
    id,
    contents,
    size: 1000,
    cost: 4096,
    modified: FileTime.from_seconds(seconds),
    mode,
    owner: Owner { user: 1000, group: 1000 },
    device: 1,
  }
}
