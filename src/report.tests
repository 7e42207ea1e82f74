import ./causes
import ./copies { Stored }
import ./ledger { Name }
import ./samples { stored }

fn duplicate(night: Size, path: Str, cost: Size = 1000) -> Charge {
  Charge { night, path, cause: :unexplained(:new_name), cost, file: 0, first_stored: 0 }
}

test "an event lists its costliest folders, and adds up the rest" {
  charges = List.filled_by(5, n => duplicate(1, "folder {n}/f", 1000 * (n + 1)))
  expect describe(Event { heading: :unexplained, charges }, ["mon", "tue", "wed"]) == """
    UNEXPLAINED
       cost   15.0 kB in 5 copies
       when   tue
       what   a new name for contents that were already stored
       where  folder 4/ (5.0 kB)
              folder 3/ (4.0 kB)
              folder 2/ (3.0 kB)
              and 2 more (3.0 kB)

    """
}

test "the unexplained group says if it grows every night" {
  event = Event { heading: :unexplained, charges: List.filled_by(3, n => duplicate(n + 1, "f")) }
  expect describe(event, ["mon", "tue", "wed", "thu"]).lines().first_items(3) == [
    "UNEXPLAINED, NIGHTLY",
    "   cost   3.0 kB in 3 copies, about 1.0 kB each night it strikes",
    "   when   3 of 4 nights, from tue to thu (the latest)",
  ]
}

test "a file's name can't add a line or an escape to the report" {
  event = Event { heading: :unexplained, charges: [duplicate(0, "a\n\u{1b}b")] }
  expect list_copies(event, ["mon"]) == "   copy   1000 mon/a\u{fffd}\u{fffd}b\n"
}

test "empty files have a row of their own" {
  var ledger = Ledger.new()
  ledger.enter(0, Stored { ..stored(0, 0), size: 0, cost: 0 }, [Name { path: "f", past: :unseen }])
  expect summary(ledger).lines() == ["0 B  1 copy  empty files", "0 B  1 copy  in all"]
}

test "the summary's rows keep their order, whichever was met first" {
  var ledger = Ledger.new()
  for id, past in [causes.Past.unseen, :unseen, :stayed(stored(9, 9))] {
    ledger.enter(0, stored(id, 0), [Name { path: "f", past }])
  }

  expect summary(ledger).lines() == [
    " 4.1 kB    1 copy  first copies of their contents",
    " 4.1 kB    1 copy  real changes, to contents that were already stored",
    " 4.1 kB    1 copy  needless",
    "12.3 kB  3 copies  in all",
  ]
}

test "duplicates that the first snapshot already had aren't nightly growth" {
  charges = [duplicate(0, "f", 900_000), duplicate(1, "g"), duplicate(2, "h")]
  expect describe(Event { heading: :unexplained, charges }, ["mon", "tue", "wed"])
      .lines()
      .first_items(2)
    == ["UNEXPLAINED", "   cost   902.0 kB in 3 copies, about 1.0 kB each night it strikes"]
}

type LaterNight = Int where 1 <= it <= 4
type Cost = Int where 1 <= it <= 1_000_000

// The event's title, and what it's said to cost each night.
fn outlook(charges: [Charge]) -> (Text, Text?) {
  lines = describe(Event { heading: :unexplained, charges }, ["0", "1", "2", "3", "4"]).lines()
  (lines[0], lines[1].cut_text(", about ").1)
}

test "what the first snapshot holds changes nothing that's said of the nights" (
  old_cost: Cost,
  later: List<(LaterNight, Cost)>,
) {
  charges = later.sorted().map(((night, cost)) => duplicate(night, "f", cost))
  expect outlook([duplicate(0, "f", old_cost)] + charges)
    == if charges.is_empty() { ("UNEXPLAINED", none) } else { outlook(charges) }
}
