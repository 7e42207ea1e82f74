// The free space on the backup drive, as the system or the command line gives it.
import unix { FileInfo }

pub type ByteCount = Int where it >= 0

// Returns what ordinary users have on the path's file system, or none if the system can't say. It
// works on a folder that can't be read.
pub fn free_at(path: Path) -> ByteCount? {
  :ok(disk) = FileInfo.disk_space(path) else return none

  // A file system that doesn't know, such as ramfs, gives 0 for its size too.
  if disk.total == 0 { none } else { ByteCount.of(disk.available) }
}

table unit_size(unit: Str) -> Int? {
  ""   => 1
  "kB" => 1000
  "MB" => 1_000_000
  "GB" => 1_000_000_000
  "TB" => 1_000_000_000_000
  else => none
}

pub data Amount { bytes: ByteCount }

pub Amount is Shown {
  fn text(self) -> Text { "{@bytes}" }
}

pub Amount is FromText {
  misfit = "has to be a whole number, alone or with kB, MB, GB or TB"

  fn read(text: Str) -> Amount? {
    end = text.bytes.find_where(byte => not byte.is_digit()) else text.size
    number = try text[..end].to_int()
    bytes = try number.checked_mul(try unit_size(text[end..]))
    Amount { bytes: try ByteCount.of(bytes) }
  }
}
