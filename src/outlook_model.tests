// Compares the outlook with a slow model of the rules in README.md and NOTES.md.
import ./causes { Cause }
import ./copies { Snapshot }
import ./events { Heading }
import ./ledger { Charge, Entry }
import ./outlook { Basis, Group, Nights }
import ./samples

type Day = Int where 0 <= it <= 7
type FileNumber = Int where 0 <= it <= 1
type Wanted = Int where 1 <= it <= 8

// What stored a copy. All but the first are events, each with a cause of its own.
table Source | cause: Cause?               | heading: Heading? {
  writing    | none                        | none
  indexer    | samples.shifted(86_400)     | :nightly(:times)
  filing     | :renamed(:file("a", "b"))   | :nightly(:renames)
  weekly_job | :changed_mode(0o644, 0o600) | :on_and_off(:modes)
  accident   | samples.chown               | :once(1, :owners)
  duplicates | :unexplained(:new_name)     | :unexplained
}

// With these, nights often tie, or cost about ten times one another.
table Weight | cost: Size {
  nothing    | 0
  one        | 1
  two        | 2
  nine       | 9
  ten        | 10
  huge       | 200
}

// What the latest snapshot shows of a copy's name.
type Fate = kept | missing | unreadable

data Copied { night: Day, source: Source, weight: Weight, fate: Fate, file: FileNumber }

fn source_of(charge: Charge) -> Source {
  Source.all.first_where(source => source.cause == charge.cause)
    else panic("a source has its cause")
}

fn heading_of(charge: Charge) -> Heading {
  source_of(charge).heading else panic("writing isn't charged")
}

fn entry_of(id: Size, one: Copied) -> Entry {
  (night, cost) = (Size(one.night), one.weight.cost)
  cause = one.source.cause else return samples.entry(night, cost, :first, id)
  samples.charged_entry(samples.charge(night, one.fate.name, cost, cause, one.file), id)
}

fn struck(drawn: [Copied], source: Source, night: Int) -> Bool {
  drawn.any(one => one.source == source and one.night == night)
}

fn is_marked_nightly(drawn: [Copied], source: Source) -> Bool {
  if source is not :duplicates { return source is :indexer | :filing }
  [1, 2, 3, 4, 5].any(night => [0, 1, 2].all(later => struck(drawn, source, night + later)))
}

// A streak is three nights running, and any others that pauses of up to two nights join to them.
fn is_in_streak(copies: [Copied], one: Copied) -> Bool {
  nights = copies.filter(other => other.file == one.file).map(other => Int(other.night))
  var joined = nights.filter(night => nights.has(night - 1) and nights.has(night + 1))
  for _ in 0..7 {
    joined = nights.filter(night => joined.any(other => (night - other).abs() <= 3))
  }

  joined.has(one.night)
}

fn is_on_and_off(drawn: [Copied], source: Source) -> Bool {
  if source is not :duplicates { return source is :weekly_job }
  own = drawn.filter(one => one.source == source and one.night > 0)
  rest = own.filter(one => not is_in_streak(own, one))
  repeated = [0, 1].filter(file => {
    [1, 2, 3, 4, 5, 6, 7].count(night => rest.any(one => one.file == file and one.night == night))
      >= 3
  })

  nights = rest.group_by(one => one.night).values()
  nights.count(hit => hit.count(one => repeated.has(one.file)) * 2 >= hit.size) >= 3
}

fn is_quiet(drawn: [Copied], source: Source) -> Bool {
  is_marked_nightly(drawn, source)
    and not is_on_and_off(drawn, source)
    and not [5, 6, 7].any(night => struck(drawn, source, night))
}

fn has_stopped(drawn: [Copied], source: Source) -> Bool {
  last_night = drawn.last_where(one => one.source == source)?.night
  last = drawn.filter(one => one.source == source and one.night == last_night)
  is_quiet(drawn, source)
    and last.count(one => one.fate is :missing) <= last.count(one => one.fate is not :missing)
}

// Returns each block's group, pace and copies. `report` has the events in their order.
fn model(drawn: [Copied], report: [Source], count: Size) -> List<(Group, Int, List<Size>)> {
  nights = List.filled_by(count, at => 7 - at)
  stored = List
    .filled_by(drawn.size, id => Size(id))
    .filter(id => nights.has(drawn[id].night) and drawn[id].weight.cost > 0)
  var paced = List<(Group, Source)>()
  for at, source in report {
    if is_on_and_off(drawn, source)
        or (is_marked_nightly(drawn, source) and not has_stopped(drawn, source)) {
      paced.push((:at_work(at), source))
    }
  }

  paced.push((:not_waste, :writing))
  var blocks = List<(Group, Int, List<Size>)>()
  for (group, source) in paced {
    own = stored.filter(id => drawn[id].source == source)
    costs = nights.map(
      night => own.filter(id => drawn[id].night == night).sum(id => drawn[id].weight.cost)
    )
    third = costs.filter(cost => cost > 0 and costs.count(other => other >= cost) >= 3).max()
    large = nights.filter(night => third is some(cost) and costs[7 - night] >= 10 * cost)
    kept = own.filter(id => not large.has(drawn[id].night))
    var pace = 0
    while pace * (count - large.size) < kept.sum(id => drawn[id].weight.cost) { pace += 1 }
    if kept.size > 0 {
      blocks.insert(blocks.count(block => block.1 >= pace), (group, pace, kept))
    }
  }

  aside = stored.filter(id => not blocks.any(block => block.2.has(id)))
  if aside.size > 0 { blocks.push((:set_aside, 0, aside)) }
  blocks
}

// Several copies for each draw, so that a block often has three nights.
test "the outlook agrees with the model" (draws: List<[Copied; 4]>, wanted: Wanted) {
  drawn = draws.flat_map(four => copy four[..]).sorted_by(one => one.night)
  entries = List.filled_by(drawn.size, id => entry_of(id, drawn[id]))
  charges =
    entries.filter_map(entry => if entry.verdict is :needless(charge) { charge } else { none })
  ranked = events.rank(charges, heading_of)
  report = ranked.map(event => source_of(event.charges[0]))
  nights = outlook.choose_nights(Nights { first: 0, last: 7 }, wanted) else panic("there are seven")
  latest = Snapshot { ..samples.holding(["kept"]), unread: Set.of(["unreadable"]) }
  forecast = outlook.make(entries, ranked, Basis { nights, free: 0 }, latest, heading_of)

  expected = model(drawn, report, Size(min(wanted, 7)))
  expect forecast.blocks.map(
    block => (block.group, block.pace, block.entries.map(entry => entry.id))
  ) == expected
  expect forecast.stored_copies == expected.sum(block => block.2.size)
  expect forecast.stored_cost == expected.sum(block => block.2.sum(id => drawn[id].weight.cost))
  expect forecast.pace() == expected.sum(block => block.1)
  for at, source in report {
    expect (forecast.standings[at] is :stopped(_)) == has_stopped(drawn, source)
    expect (forecast.standings[at] is :stopped(_) | :unsure(_)) == is_quiet(drawn, source)
    if forecast.standings[at] is :stopped(night) | :unsure(night) {
      expect drawn.last_where(one => one.source == source)?.night == Int(night)
    }
  }
}
