import ./causes
import ./copies { Night, Stored }
import ./events { Heading }
import ./ledger { Charge, Ledger, Name }
import ./samples { charge, charged_entry, stored }

test "an event lists its costliest folders, and adds up the rest" {
  charges = List.filled_by(5, n => charge(1, "folder {n}/f", 1000 * (n + 1)))
  expect describe(Event { heading: :unexplained, charges }, ["mon", "tue", "wed"]) == """
    UNEXPLAINED
       cost   15.0 kB in 5 copies
       when   tue
       what   a new name for contents that were already stored
       where  folder 4/ (5.0 kB)
              folder 3/ (4.0 kB)
              folder 2/ (3.0 kB)
              and 2 more (3.0 kB)

    """
}

test "the unexplained group says if it grows every night" {
  event = Event {
    heading: :unexplained,
    charges: List.filled_by(3, n => charge(n + 1, cost: 1000)),
  }

  expect describe(event, ["mon", "tue", "wed", "thu"]).lines().first_items(3) == [
    "UNEXPLAINED, NIGHTLY",
    "   cost   3.0 kB in 3 copies, about 1.0 kB each night it strikes",
    "   when   3 of 4 nights, from tue to thu (the latest)",
  ]
}

test "a file's name can't add a line or an escape to the report" {
  event = Event { heading: :unexplained, charges: [charge(0, "a\n\u{1b}b", 1000)] }
  expect list_copies(appearances(event), ["mon"]) == "   copy   1000 mon/a\u{fffd}\u{fffd}b\n"
}

test "empty files have a row of their own" {
  var ledger = Ledger.new()
  ledger.enter(0, Stored { ..stored(0, 0), size: 0, cost: 0 }, [Name { path: "f", past: :unseen }])
  expect summary(ledger.entries).lines() == ["0 B  1 copy  empty files", "0 B  1 copy  in all"]
}

test "the summary's rows keep their order, whichever was met first" {
  var ledger = Ledger.new()
  for id, past in [causes.Past.unseen, :unseen, :stayed(stored(9, 9))] {
    ledger.enter(0, stored(id, 0), [Name { path: "f", past }])
  }

  expect summary(ledger.entries).lines() == [
    " 4.1 kB    1 copy  first copies of their contents",
    " 4.1 kB    1 copy  real changes, to contents that were already stored",
    " 4.1 kB    1 copy  needless",
    "12.3 kB  3 copies  in all",
  ]
}

test "duplicates that the first snapshot already had aren't nightly growth" {
  charges = [charge(0, "f", 900_000), charge(1, "g", 1000), charge(2, "h", 1000)]
  expect describe(Event { heading: :unexplained, charges }, ["mon", "tue", "wed"])
      .lines()
      .first_items(2)
    == ["UNEXPLAINED", "   cost   902.0 kB in 3 copies, about 1.0 kB each night it strikes"]
}

type LaterNight = Int where 1 <= it <= 4
type Cost = Int where 1 <= it <= 1_000_000

// The event's title, and what it's said to cost each night.
fn said_of_nights(charges: [Charge]) -> (Text, Text?) {
  lines = describe(Event { heading: :unexplained, charges }, ["0", "1", "2", "3", "4"]).lines()
  (lines[0], lines[1].cut_text(", about ").1)
}

test "what the first snapshot holds changes nothing that's said of the nights" (
  old_cost: Cost,
  later: List<(LaterNight, Cost)>,
) {
  charges = later.sorted().map(((night, cost)) => charge(night, "f", cost))
  expect said_of_nights([charge(0, "f", old_cost)] + charges)
    == if charges.is_empty() { ("UNEXPLAINED", none) } else { said_of_nights(charges) }
}

// What one of a copy's names held the night before.
type Before = same | other | nothing
type Names = List<Before> where 1 <= it.size <= 3

fn past_of(before: Before) -> causes.Past {
  match before {
    :same => :stayed(stored(0, 0))
    :other => :stayed(stored(99, 99))
    :nothing => :unseen
  }
}

test "the NOT CHARGED block holds just the real changes that the summary counts" (
  drawn: List<(LaterNight, Cost, Names)>,
) {
  var ledger = Ledger.new(), listed = List<Text>(), total = 0
  ledger.enter(0, stored(0, 0), [Name { path: "f", past: :unseen }])
  for at, (night, cost, befores) in drawn.sorted_by(one => one.0) {
    names = List.filled_by(befores.size, n => Name { path: "{at}/{n}", past: past_of(befores[n]) })
    ledger.enter(Night(night), Stored { ..stored(at + 1, 0), cost }, names)
    first_changed = befores.find(:other) else continue
    listed.push("   copy   {cost} {night}/{at}/{first_changed}")
    total += cost
  }

  text = write(ledger.entries, [], ["0", "1", "2", "3", "4"], lists_copies: true, only: none)
  counted = text.lines().first_where(row => row.contains("  real changes"))
  (_, some(block)) = text.cut_text("\nNOT CHARGED") else {
    expect listed.is_empty() and counted is none
    return
  }

  expect counted?.words().list().join(" ").starts_with("{size(total)} {copies(listed.size)} ")
    == true
  expect block.lines()[1] == "   cost   {size(total)} in {copies(listed.size)}"
  expect block.lines().filter(row => row.starts_with("   copy")).join("\n") == listed.join("\n")
}

// The lines of a block that's still at work, whose copies have these nights and paths.
fn at_work_lines(heading: Heading, found: [(Night, Str)]) -> List<Text> {
  charges = found.map(((night, path)) => charge(night, path, 1000))
  entries = charges.map(one => charged_entry(one))
  block = Block { group: :at_work(1), entries, pace: 1 }
  ranked = [Event { heading: :once(1, :modes), charges }, Event { heading, charges }]
  describe_block(block, ranked, ["mon", "tue", "wed"], lists_copies: true)
    .lines()
    .map(row => "{row}")
}

test "a block that's still at work says what to try for its kind of cause" {
  (heading, fix) = each(
    (Heading.nightly(:times), "stop what touches these files, or give rsync --checksum --no-times"),
    (
      :on_and_off(:zone_shift(3600)),
      "stop what touches these files, or give rsync --checksum --no-times",
    ),
    (:on_and_off(:modes), "stop what changes the modes, or give rsync --no-perms"),
    (:nightly(:owners), "stop what changes the owners, or give rsync --no-owner --no-group"),
    (:on_and_off(:incomplete), "give rsync a --link-dest for each of several recent snapshots"),
  )

  expect at_work_lines(heading, [(1, "f")])[3] == "   fix    {fix}"
}

test "a block ends with its copies, by night and then path, and no name can add a line" {
  expect at_work_lines(:nightly(:modes), [(1, "z\n"), (2, "a/b"), (2, "a.txt")]) == [
    "STILL AT WORK: Event 2",
    "   cost   3.0 kB in 3 copies, 1 B a night",
    "   where  a.txt (1.0 kB)",
    "          a/b (1.0 kB)",
    "          z\u{fffd} (1.0 kB)",
    "   fix    stop what changes the modes, or give rsync --no-perms",
    "   copy   1000 tue/z\u{fffd}",
    "   copy   1000 wed/a.txt",
    "   copy   1000 wed/a/b",
  ]
}
