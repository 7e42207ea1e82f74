import ./causes { Cause }
import ./samples { hits, shifted }

fn touched() -> Cause { shifted(86_400) }

// Returns each event's heading and number of copies.
fn ranked(unsorted: [Charge], slow_renames: SlowRenames = Map()) -> List<(Heading, Int)> {
  charges = unsorted.sorted_by(charge => charge.night)
  patterns = find(charges, slow_renames)
  found = events.rank(charges, charge => patterns.heading(charge))
  found.map(event => (event.heading, event.charges.size))
}

test "three nights in a row are nightly, and two are accidents" {
  expect ranked(hits([1, 2, 3], touched())) == [(:nightly(:times), 3)]
  expect ranked(hits([1, 2], touched()))
    == [(:once(1, :reset_times), 1), (:once(2, :reset_times), 1)]
}

test "a streak survives a short pause" {
  expect ranked(hits([1, 2, 3, 6, 10], touched()))
    == [(:nightly(:times), 4), (:once(10, :reset_times), 1)]
}

test "an accident is kept apart from a nightly cause of its kind" {
  expect ranked(hits([1, 2, 3, 4], touched()) + hits([each(1, 3, 4)], touched(), file: 1))
    is [(:nightly(:times), 4), (:once(_, :reset_times), 1)]
}

test "a file that's too young for a streak joins the others" {
  young = hits([3, 4], touched(), file: 1).map(charge => Charge { ..charge, first_stored: 2 })
  expect ranked(hits([1, 2, 3, 4], touched()) + young) == [(:nightly(:times), 6)]
  expect ranked(young).size == 2
}

test "a young file that was spared for a night doesn't join the others" {
  young = hits([4], touched(), file: 1).map(charge => Charge { ..charge, first_stored: 2 })
  expect ranked(hits([1, 2, 3, 4], touched()) + young)
    == [(:nightly(:times), 4), (:once(4, :reset_times), 1)]
}

test "different kinds of cause that hit one file three nights running aren't a streak" {
  charges = hits([1, 3], touched()) + hits([2], :changed_mode(0o644, 0o600))
  expect ranked(charges)
    == [(:once(1, :reset_times), 1), (:once(2, :modes), 1), (:once(3, :reset_times), 1)]
}

test "a streak counts a night once, however many copies of the file it hit" {
  shifts = [1, 2, 2, 3].flat_map(night => hits([Size(night)], shifted(night * 3600)))
  expect ranked(shifts) == [(:nightly(:times), 4)]
  expect ranked(hits([1, 1, 3], touched())).size == 2
}

test "a mishap that hits other files each night is nightly, apart from a far worse night" {
  var charges = hits([3], touched(), file: 100, count: 10)
  for night in [1, 2, 4, 5] { charges += hits([Size(night)], touched(), file: Size(night)) }
  expect ranked(charges) == [(:once(3, :reset_times), 10), (:nightly(:times), 4)]
}

test "a night is far worse at ten times the usual, and two ordinary nights aren't nightly" {
  others = hits([1], touched(), 1) + hits([2], touched(), 2, count: 2)
  expect ranked(others + hits([3], touched(), file: 100, count: 19)) == [(:nightly(:times), 22)]
  expect ranked(others + hits([3], touched(), file: 100, count: 20))
    == [(:once(3, :reset_times), 20), (:once(2, :reset_times), 2), (:once(1, :reset_times), 1)]
}

test "different accidents on neighboring nights stay apart" {
  charges = hits([1], shifted(3600), 1) + hits([2], shifted(1), 2) + hits([3], touched(), 3)
  expect ranked(charges).size == 3
}

test "a weekly cause recurs, unless it hits other files each time" {
  expect ranked(hits([1, 8, 15], touched())) == [(:on_and_off(:reset_times), 3)]
  expect ranked(hits([1], touched(), 1) + hits([8], touched(), 2) + hits([15], touched(), 3)).size
    == 3
}

test "a night is on and off only if half of its files or more keep being hit" {
  weekly = hits([1, 8, 15, 22], touched(), count: 2)
  expect ranked(weekly + hits([8], touched(), file: 10, count: 2))
    == [(:on_and_off(:reset_times), 10)]
  expect ranked(weekly + hits([8], touched(), file: 10, count: 3))
    == [(:on_and_off(:reset_times), 6), (:once(8, :reset_times), 5)]
}

test "one file that three accidents have in common doesn't make them recur" {
  var charges = hits([1, 8, 15], touched())
  for night in [1, 8, 15] {
    charges += hits([Size(night)], touched(), Size(night * 10), count: 2)
  }

  expect ranked(charges)
    == [(:once(1, :reset_times), 3), (:once(8, :reset_times), 3), (:once(15, :reset_times), 3)]
}

test "files that were each hit twice, or two nights of the same files, aren't on and off" {
  twice = hits([1, 8], touched(), 1) + hits([8, 15], touched(), 2) + hits([1, 15], touched(), 3)
  expect ranked(twice).size == 3
  expect ranked(hits([1, 8, 15], touched()) + hits([15], touched(), file: 10, count: 2)).size == 3
}

test "a folder that's renamed every night is one event" {
  charges = List.filled_by(3, n => hits([n + 1], :renamed(:folder("v{n}", "v{n + 1}"))))
  expect ranked(charges.flat_map(night => night)) == [(:nightly(:renames), 3)]
}

type Few = Int where 0 <= it <= 2
type SomeNight = Int where 2 <= it <= 9

test "whatever recurs has struck on three nights or more" (drawn: List<(SomeNight, Few, Few)>) {
  causes: List<Cause> = [touched(), shifted(3600), :incomplete_night(0)]
  unsorted = drawn.map(((night, cause, file)) => {
    samples.charge(night, cause: causes[cause], file: file, first_stored: file)
  })

  charges = unsorted.sorted_by(charge => charge.night)
  patterns = find(charges, Map())
  for event in events.rank(charges, charge => patterns.heading(charge)) {
    nights = Set.of(event.charges.map(charge => charge.night)).size
    expect if event.heading is :once(_, _) { nights == 1 } else { nights >= 3 }
  }
}

test "an accident and its repair don't become nightly through one stray file" {
  accident = hits([1, 2], touched(), file: 100, count: 100)
  expect ranked(accident + hits([3], touched()))
    == [(:once(1, :reset_times), 100), (:once(2, :reset_times), 100), (:once(3, :reset_times), 1)]
}

type Strays = List<Few> where it.size <= 8  // how many files each night's small mishap hits

test "two nights that dwarf all others are never nightly" (
  strays: Strays,
  first: SomeNight,
  second: SomeNight,
) {
  var charges = hits([first], touched(), file: 100, count: 20)
  if second != first {
    charges += hits([second], touched(), file: each(100, 200), count: 20)
  }

  for night, count in strays { charges += hits([night + 1], touched(), night * 2, count) }
  charges.sort_by(charge => charge.night)
  patterns = find(charges, Map())
  for charge in charges.filter(charge => charge.file >= 100) {
    expect patterns.heading(charge) == :once(charge.night, :reset_times)
  }
}

// Each night, from the first, moves that many files that no other night does.
fn moves_of(counts: [Int]) -> List<Charge> {
  var charges = List<Charge>()
  for at, count in counts {
    charges += hits([at + 1], :renamed(:file("a", "b")), file: charges.size, count: Size(count))
  }

  charges
}

test "three large accidents stay out of a small nightly cause" {
  expect ranked(moves_of([1, 20, 1, 20, 1, 20, 1])) == [
    (:once(2, :moved_files), 20),
    (:once(4, :moved_files), 20),
    (:once(6, :moved_files), 20),
    (:nightly(:renames), 4),
  ]
}

type Count = Int where it is 1 | 2 | 10 | 19 | 20
type Counts = List<Count> where it.size <= 12

test "a night of ten times as many copies as most is an accident, outside a streak of large ones" (
  counts: Counts,
) {
  charges = moves_of(counts.map(count => Int(count)))
  patterns = find(charges, Map())
  large_streaks = streaks(nights_of(charges).filter(night => counts[night - 1] >= 10))
  for charge in charges {
    if large_streaks.any(streak => streak.has(charge.night)) { continue }
    tonight = counts[charge.night - 1]
    if counts.count(count => count * 10 <= tonight) * 2 > counts.size {
      expect patterns.heading(charge) == :once(charge.night, :moved_files)
    }
  }
}

test "a cause is large, and nightly, if half of its nights are" {
  expect ranked(moves_of([1, 20, 1, 20, 1, 20])) == [(:nightly(:renames), 63)]
}

// The nights of the one-time events among those moves.
fn accidents(charges: [Charge]) -> List<Night> {
  ranked(charges)
    .filter_map(((heading, _)) => if heading is :once(night, _) { night } else { none })
}

test "nights that are left out are judged again, with their own pauses and their own usual" {
  small = List.filled(8, 1)
  expect accidents(moves_of(small + [10, 10])) == [9, 10]
  expect accidents(moves_of(small + [10, 10, 10, 1, 1, 10])) == []
  expect accidents(moves_of(small + [10, 10, 10, 1, 1, 1, 10])) == [15]
  expect accidents(moves_of(small + [10, 10, 10, 100])) == [12]
  expect accidents(moves_of(small + [10, 10, 10, 10, 100, 100, 100])) == []
}

// Files the folder with this number, of which `count` files arrive on the night.
fn filed(folder: Size, night: Night, count: Size = 1) -> List<Charge> {
  hits([night], :renamed(:folder("in/{folder}", "out/{folder}")), folder * 100 + night * 10, count)
}

test "all of a slow rename's copies count on its first night" {
  others = filed(1, 1) + filed(2, 2) + filed(3, 3) + filed(4, 4)
  late: SlowRenames = Map.of_pairs([(LateArrival { night: 6, from: "in/5", to: "out/5" }, 5)])
  expect ranked(others + filed(5, 5, 5) + filed(5, 6, 4), late) == [(:nightly(:renames), 13)]
  expect ranked(others + filed(5, 5, 5) + filed(5, 6, 5), late)
    == [(:once(5, :renamed_folder("in/5", "out/5")), 10), (:nightly(:renames), 4)]
}

test "a slow rename counts on the first night that it was charged, even if it began before" {
  late: SlowRenames = Map.of_pairs([(LateArrival { night: 3, from: "in/3", to: "out/3" }, 2)])
  expect ranked(filed(1, 1) + filed(2, 2) + filed(3, 3), late) == [(:nightly(:renames), 3)]
}

test "renames are alike only if both parents are, and the top has none" {
  others = hits([1], :renamed(:folder("a", "x")), 1) + hits([2], :renamed(:folder("b", "y")), 2)
  expect ranked(others + hits([3], :renamed(:folder("c", "z")))) == [(:nightly(:renames), 3)]
  (from, to) = each(("", "z"), ("c", ""), ("p/c", "z"), ("c", "p/z"))
  expect ranked(others + hits([3], :renamed(:folder(from, to)))).size == 3
}

test "new files that get another mode once don't join a small file that flips its mode nightly" {
  chmod = Cause.changed_mode(0o644, 0o600)
  arrived =
    hits([6], chmod, file: 1, count: 200).map(charge => Charge { ..charge, first_stored: 5 })
  expect ranked(hits([1, 2, 3, 4, 5, 6, 7, 8, 9], chmod) + arrived)
    == [(:once(6, :modes), 200), (:nightly(:modes), 9)]
}

// Each night, from the first, moves one file of that cost.
fn moves_costing(costs: [Size]) -> List<Charge> {
  moves_of(costs.map(_ => 1)).map(charge => Charge { ..charge, cost: costs[charge.night - 1] })
}

test "a night is an accident from ten times the third costliest, if three nights are left" {
  expect accidents(moves_costing([3, 29, 3, 1])) == []
  expect accidents(moves_costing([3, 30, 3, 1])) == [2]
  expect accidents(moves_costing([3, 30, 300, 1])) == []
  expect accidents(moves_costing([3, 30, 300, 1, 1])) == [3, 2]
  expect accidents(moves_costing([30, 30, 30, 1, 1, 1, 1])) == []
}

test "a night that costs nothing is never an accident" {
  expect accidents(moves_costing([0, 0, 0, 0])) == []
  expect accidents(moves_costing([0, 50, 0, 0])) == [2]
}

test "an accident's copies are grouped as usual, and its night keeps a file's own streak" {
  moved = Cause.renamed(:file("a", "b"))
  large = moves_costing([1, 1, 50]) + filed(1, 2) + filed(2, 3) + filed(3, 4)
  expect ranked(large + hits([2, 3, 4], moved, file: 9)) == [
    (:once(3, :moved_files), 1),
    (:nightly(:renames), 7),
    (:once(3, :renamed_folder("in/2", "out/2")), 1),
  ]
}

test "an accident doesn't join an on and off event of its night" {
  young = samples.charge(3, cost: 100, cause: touched(), file: 2, first_stored: 2)
  expect ranked(hits([1, 2, 3], touched()) + hits([3, 10, 17], touched(), file: 1) + [young])
    == [(:once(3, :reset_times), 1), (:nightly(:times), 3), (:on_and_off(:reset_times), 3)]
}

test "the unexplained group is never split" {
  charges =
    moves_costing([1, 50, 1, 1]).map(one => Charge { ..one, cause: :unexplained(:new_name) })
  expect ranked(charges) == [(:unexplained, 4)]
}

// Each draw is a night, a cause, a file and a cost. The file is the one old one, or else a new one.
test "whatever recurs has struck on three nights, whatever its nights cost" (
  drawn: List<[(SomeNight, Few, Few, Few); 3]>,
) {
  var charges = List<Charge>()
  for at, (night, cause, file, cost) in drawn.flat_map(three => copy three[..]) {
    causes: List<Cause> = [touched(), :renamed(:file("a", "b")), :renamed(:folder("{at}", "x"))]
    charge = samples.charge(night, cause: causes[cause], file: if file == 0 { 0 } else { at + 1 })
    charges.push(Charge { ..charge, cost: [0, 1, 100][cost], first_stored: night - file })
  }

  charges.sort_by(charge => charge.night)
  patterns = find(charges, Map())
  for event in events.rank(charges, charge => patterns.heading(charge)) {
    nights = Set.of(event.charges.map(charge => charge.night)).size
    expect if event.heading is :once(_, _) { nights == 1 } else { nights >= 3 }
  }
}
