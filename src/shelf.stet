// Finds the snapshots that the command line names, and puts them in order.
import io

pub data Location { name: Text, path: Path }

// Sorts numbers by their value, so that night-9 comes before night-10.
fn sort_key(name: Str) -> List<u8> {
  var key = List<u8>()
  for run in name.bytes.chunks_by(byte => byte.is_digit()) {
    if not run[0].is_digit() {
      key.extend(run)
      continue
    }

    digits = run[run.skip(0, "0")..]
    key.extend(digits.size.zero_pad(4))
    key.extend(digits)
  }

  key
}

type Family = calendar | greek

// The tiers that rsnapshot rotates snapshots through, each family's newest first.
table Tier | family: Family {
  hourly   | :calendar
  daily    | :calendar
  weekly   | :calendar
  monthly  | :calendar
  yearly   | :calendar
  alpha    | :greek
  beta     | :greek
  gamma    | :greek
  delta    | :greek
}

// Returns the tier of a snapshot that's named TIER.NUMBER.
fn Location.tier(self) -> Tier? {
  name: Text = "{try @path.name()}"
  (tier, some(number)) = name.cut('.') else return none
  if number.is_empty() or not number.bytes.all(byte => byte.is_digit()) { return none }
  Tier.from_name(tier)
}

fn is_one_family(snapshots: [Location]) -> Bool {
  snapshots.all(one => one.tier() is some(tier) and snapshots[0].tier()?.family == tier.family)
}

// Among the snapshots of one family, the older one has the greater age.
fn Location.age(self) -> (Int, List<u8>) {
  (some(tier), some(name)) = (@tier(), @path.name()) else panic("it's named TIER.NUMBER")
  (Int(tier), sort_key("{name}"))
}

const weekdays = ["monday", "tuesday", "wednesday", "thursday", "friday", "saturday", "sunday"]

fn is_weekday(name: Str) -> Bool {
  weekdays.any(day => name.equals_no_case_ascii(day) or name.equals_no_case_ascii(day[..3]))
}

// Why a drive can't be put in order, with the snapshots' names that show it.
pub type Unordered = weekday(Text) | mixed(Text, Text)

fn refuse_unordered(snapshots: [Location]) {
  if snapshots.first_where(one => is_weekday(one.name)) is some(day) {
    fail Unordered.weekday(day.name)
  }

  tiered = snapshots.first_where(one => one.tier() is not none) else return
  other = snapshots.first_where(one => one.tier()?.family != tiered.tier()?.family) else return
  fail Unordered.mixed(tiered.name, other.name)
}

// A drive's own folders aren't snapshots, and neither is a link such as `latest`.
fn list_drive(drive: Path) -> List<Location> {
  entries = io.Folder.open_to_read(drive).list().filter(entry => {
    entry.stat.kind == :folder and not entry.name.starts_with(".") and entry.name != "lost+found"
  })

  sorted = entries.sorted_by(entry => sort_key(entry.name))
  sorted.map(entry => Location { name: entry.name, path: "{drive}/{entry.name}" })
}

// Whether the path ends in its folder's own name, and not in a link's.
fn is_own_name(path: Path) -> Bool {
  path.name() is some(name) and io.real_path(path).ends_with("/{name}")
}

// A folder that's named twice, as `backups/*` does through `latest`, has the place of its own name.
fn list_named(paths: [Path]) -> List<Location> {
  var places = Map<(Int, Int), Int>()
  for at, path in paths {
    stat = io.stat(path) else fail io.error(path, :missing)
    if stat.kind != :folder { fail io.error(path, :not_folder) }
    edit place = places.get_or_insert((stat.device, stat.inode), at)
    if place != at and is_own_name(path) and not is_own_name(paths[place]) { place = at }
  }

  places.values().sorted().map(at => {
    name: Text = "{paths[at]}"
    Location { name: name.trim_suffix("/"), path: paths[at] }
  })
}

// Returns the snapshots, oldest first. One path is a folder of snapshots, and several are the
// snapshots themselves.
pub fn find(paths: [Path], is_reversed: Bool) -> List<Location> {
  var snapshots = if paths is [drive] { list_drive(drive) } else { list_named(paths) }
  if paths is [_] {
    refuse_unordered(snapshots)
    if is_one_family(snapshots) { return snapshots.sorted_by(one => one.age()).reversed() }
  }

  if is_reversed { snapshots.reverse() }
  snapshots
}

// Returns the position of the oldest snapshot from which they're all a night apart. Those of an
// older tier are further apart.
pub fn closing_run_start(snapshots: [Location]) -> Size {
  if not is_one_family(snapshots) { return 0 }
  latest = snapshots[snapshots.size - 1].tier()
  (snapshots.find_last_where(one => one.tier() != latest) else -1) + 1
}

// Returns a warning if the names suggest that the snapshots aren't oldest first.
pub fn doubt_order(snapshots: [Location]) -> Text? {
  if not is_one_family(snapshots) {
    // Tools that rotate snapshots give a name such as backup.0 to the newest.
    oldest = snapshots[0].name
    if not oldest.ends_with(".0") { return none }
    return "taking {oldest} as the oldest; if it's the newest, add --reverse"
  }

  for at in 1..snapshots.size {
    (first, next) = (snapshots[at - 1], snapshots[at])
    if first.age() < next.age() {
      return "the snapshots look out of order: taking them oldest first, "
        + "{first.name} comes before {next.name}"
    }
  }

  none
}

expect ["n10", "n9", "n09b", "2027-01-02", "2026-12-31"].sorted_by(name => sort_key(name))
  == ["2026-12-31", "2027-01-02", "n9", "n09b", "n10"]
