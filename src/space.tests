import system { FakeDisk }
import unix { DiskSpace }

with Fs, Disk, FileInfo, FileControl = FakeDisk.new()

fn disk(total: Int, free: Int, available: Int) -> DiskSpace {
  DiskSpace { total, free, available, files: 0, files_free: 0 }
}

test "what's kept for root isn't free, even if that leaves nothing" {
  available = each(0, 300)
  FileInfo.disk_space.answer_next(:ok(disk(total: 1000, free: 350, available: available)))
  expect free_at("drive") == available
}

test "a file system that doesn't say isn't taken for a full one" {
  FileInfo.disk_space.answer_next(each(:ok(disk(0, 0, 0)), :failed(:unsupported)))
  expect free_at("drive") is none
}

test "a size is a whole number, alone or with a decimal unit" {
  sizes = ["0", "007", "4kB", "1MB", "2GB", "3TB", "9223372TB"]
  expect sizes.map(text => Amount.read(text)?.bytes) == [
    0,
    7,
    4000,
    1_000_000,
    2_000_000_000,
    3_000_000_000_000,
    9_223_372_000_000_000_000,
  ]
}

test "a size can't have a sign, a fraction, a space or another unit, or reach 2^63" {
  text = each(
    "",
    "kB",
    "-1",
    "+1",
    "1.5GB",
    "1e3",
    "1,000",
    "1 GB",
    "1KB",
    "1gb",
    "1G",
    "1GiB",
    "1B",
    "1PB",
    "1kBkB",
    "1é",
    "9223373TB",
    "9223372036854775808",
  )
  expect Amount.read(text) is none
}
