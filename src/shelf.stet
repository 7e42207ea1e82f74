// Finds the snapshots that the command line names, and puts them in order.
import io

pub data Location { name: Text, path: Path }

// Sorts numbers by their value, so that night-9 comes before night-10.
fn sort_key(name: Str) -> List<u8> {
  var key = List<u8>()
  for run in name.bytes.chunks_by(byte => byte.is_digit()) {
    if not run[0].is_digit() {
      key.extend(run)
      continue
    }

    digits = run[run.skip(0, "0")..]
    key.extend(digits.size.zero_pad(4))
    key.extend(digits)
  }

  key
}

// A drive's own folders aren't snapshots, and neither is a link such as `latest`.
fn list_drive(drive: Path) -> List<Location> {
  entries = io.Folder.open_to_read(drive).list().filter(entry => {
    entry.stat.kind == :folder and not entry.name.starts_with(".") and entry.name != "lost+found"
  })

  sorted = entries.sorted_by(entry => sort_key(entry.name))
  sorted.map(entry => Location { name: entry.name, path: "{drive}/{entry.name}" })
}

// Whether the path ends in its folder's own name, and not in a link's.
fn is_own_name(path: Path) -> Bool {
  path.name() is some(name) and io.real_path(path).ends_with("/{name}")
}

// A folder that's named twice, as `backups/*` does through `latest`, has the place of its own name.
fn list_named(paths: [Path]) -> List<Location> {
  var places = Map<(Int, Int), Int>()
  for at, path in paths {
    stat = io.stat(path) else fail io.error(path, :missing)
    if stat.kind != :folder { fail io.error(path, :not_folder) }
    edit place = places.get_or_insert((stat.device, stat.inode), at)
    if place != at and is_own_name(path) and not is_own_name(paths[place]) { place = at }
  }

  places.values().sorted().map(at => {
    name: Text = "{paths[at]}"
    Location { name: name.trim_suffix("/"), path: paths[at] }
  })
}

// One path is a folder of snapshots, and several are the snapshots themselves.
pub fn find(paths: [Path]) -> List<Location> {
  if paths is [drive] { list_drive(drive) } else { list_named(paths) }
}

// Whether the oldest snapshot has a name such as daily.0, which rsnapshot gives to the newest.
pub fn looks_backward(snapshots: [Location]) -> Bool {
  snapshots.first() is some(oldest) and oldest.name.ends_with(".0")
}

expect ["n10", "n9", "n09b", "2027-01-02", "2026-12-31"].sorted_by(name => sort_key(name))
  == ["2026-12-31", "2027-01-02", "n9", "n09b", "n10"]
