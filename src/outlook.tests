import ./causes { Cause }
import ./ledger { Verdict }
import ./samples { charge, charged_entry, entry, holding }

// The standing of an event that struck a different file on each of these nights, when the latest is
// night 9.
fn standing(heading: Heading, nights: [Night], latest: Snapshot = holding(["f"])) -> Standing {
  charges = nights.map(night => charge(night, file: night))
  standing_of(Event { heading, charges }, 9, latest)
}

expect standing(:nightly(:times), [5, 6, 7]) == :at_work
expect standing(:nightly(:times), [4, 5, 6]) == :stopped(6)
expect standing(:on_and_off(:modes), [1, 3, 5]) == :at_work
expect standing(:once(7, :renamed_folder("a", "b")), [7, 8, 9]) == :not_recurring
expect standing(:unexplained, [1, 2, 3, 7]) == :at_work
expect standing(:unexplained, [1, 2, 3, 6]) == :stopped(6)
expect standing(:unexplained, [0, 1, 2, 8, 9]) == :not_recurring
expect standing(each(:nightly(:times), :unexplained), [4, 5, 6], holding([])) == :unsure(6)
expect standing(:nightly(:times), [5, 6, 7], holding([])) == :at_work

// The standing of the unexplained group, if it struck each file on its nights, of 20.
fn unexplained_standing(files: [List<Night>]) -> Standing {
  var charges = List<Charge>()
  for file, nights in files { charges += nights.map(night => charge(night, file: file)) }

  charges.sort_by(one => one.night)
  standing_of(Event { heading: :unexplained, charges }, 19, holding(["f"]))
}

test "the unexplained group is on and off apart from its files' streaks and the first snapshot" {
  expect unexplained_standing([[1, 6, 11]]) == :at_work
  expect unexplained_standing([[0, 6, 11]]) == :not_recurring
  expect unexplained_standing([[1, 6, 11], [11], [11]]) == :not_recurring
  expect unexplained_standing([[1, 2, 3, 6, 10, 14]]) == :stopped(14)
  expect unexplained_standing([[1, 2, 3, 7, 10, 14]]) == :at_work
}

test "only the last night's names count, and one that can't be read isn't missing" {
  struck: List<(Night, Str)> = [(1, "x"), (2, "y"), (3, "a/f"), (3, "a/g"), (3, "b")]
  charges = struck.map(((night, path)) => charge(night, path))
  event = Event { heading: :nightly(:times), charges }
  expect standing_of(event, 9, holding(["a/f", "b"])) == :stopped(3)
  expect standing_of(event, 9, holding(["x", "y", "b"])) == :unsure(3)
  expect standing_of(event, 9, Snapshot {
    ..holding(["b"]),
    unread: Set.of([each("", "a", "a/f")]),
  }) == :stopped(3)

  expect standing_of(event, 9, Snapshot { ..holding([]), unread: Set.of(["b"]) }) == :unsure(3)
}

// What a copy is charged to, in the order of the report's events.
table Culprit | cause: Cause                | heading: Heading {
  chmod       | :changed_mode(0o644, 0o600) | :on_and_off(:modes)
  chown       | samples.chown               | :on_and_off(:owners)
  accident    | :incomplete_night(0)        | :once(1, :incomplete)
}

fn heading_of(charged: Charge) -> Heading {
  Culprit.all.first_where(culprit => culprit.cause == charged.cause)?.heading
    else panic("it has a culprit's cause")
}

fn wasted_on(night: Night, cost: Size, culprit: Culprit) -> Entry {
  charged_entry(charge(night, cost: cost, cause: culprit.cause))
}

// Covers nights 1 to 7, and returns each block's group, cost and pace.
fn blocks_of(entries: [Entry]) -> List<(Group, Int, Int)> {
  ranked = Culprit.all.map(culprit => {
    Event { heading: culprit.heading, charges: [charge(1, cause: culprit.cause)] }
  })

  basis = Basis { nights: Nights { first: 1, last: 7 }, free: 0 }
  forecast = make(entries, ranked, basis, holding(["f"]), heading_of)
  forecast.blocks.map(block => (block.group, cost_of(block.entries), block.pace))
}

test "the highest pace comes first, and what's set aside comes last" {
  expect blocks_of([
    wasted_on(1, 900, :accident),
    wasted_on(1, 7, :chmod),
    entry(2, 8),
    wasted_on(7, 70, :chown),
  ]) == [(:at_work(1), 70, 10), (:not_waste, 8, 2), (:at_work(0), 7, 1), (:set_aside, 900, 0)]
}

test "paces that round to the same byte go by event number, then NOT WASTE" {
  expect blocks_of([entry(1, 14), wasted_on(2, 13, :chown), wasted_on(3, 8, :chmod)])
    == [(:at_work(0), 8, 2), (:at_work(1), 13, 2), (:not_waste, 14, 2)]
}

test "every copy that isn't charged is NOT WASTE" {
  changed = Verdict.changed(charge(1, cost: 7).appearance())
  expect blocks_of([entry(1, 7, each(:first, :empty, :not_judged, changed))])
    == [(:not_waste, 7, 1)]
}

test "a copy that's older or takes no space makes no block" {
  expect blocks_of([entry(0, 5), wasted_on(0, 5, :chmod), entry(1, 0), wasted_on(1, 0, :chown)])
    == []
}

// The blocks, if the nights from the first on cost NOT WASTE this much.
fn blocks_costing(costs: [Size]) -> List<(Group, Int, Int)> {
  blocks_of(List.filled_by(costs.size, at => entry(at + 1, costs[at])))
}

test "a night is large from ten times the third costliest, and leaves the pace" {
  expect blocks_costing([30, 299, 30, 1]) == [(:not_waste, 360, 52)]
  expect blocks_costing([30, 300, 30, 1]) == [(:not_waste, 61, 11), (:set_aside, 300, 0)]
  expect blocks_costing([300, 30, 9000, 1]) == [(:not_waste, 31, 7), (:set_aside, 9300, 0)]
}

test "no night is large in a block of two nights, or if three are alike" {
  expect blocks_costing([700, 0, 7]) == [(:not_waste, 707, 101)]
  expect blocks_costing([700, 7, 700, 7, 700]) == [(:not_waste, 2114, 302)]
}

test "a large night is one block's own, and goes by all of its copies" {
  steady = [1, 2, 3].flat_map(night => [entry(Night(night), 7), wasted_on(Night(night), 3, :chmod)])
  expect blocks_of(
    steady + List.filled(9, wasted_on(2, 3, :chmod)) + [wasted_on(2, 100, :accident)]
  ) == [(:not_waste, 21, 3), (:at_work(0), 6, 1), (:set_aside, 130, 0)]
}
