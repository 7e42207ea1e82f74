import ./samples { stored }

fn named(path: Str, past: Past) -> Name { Name { path, past } }

// Returns the verdict on a second copy of contents 0.
fn second_copy(names: [Name]) -> Verdict {
  var ledger = Ledger.new()
  ledger.enter(0, stored(0, 0), [named("a", :unseen)])
  ledger.enter(1, stored(9, 0, seconds: 60), names)
  expect ledger.entries[0].verdict == :first
  ledger.entries[1].verdict
}

test "a copy that later nights share is entered once" {
  var ledger = Ledger.new()
  for night in 0..3 { ledger.enter(night, stored(0, 0), [named("a", :unseen)]) }
  expect ledger.entries.size == 1
}

test "a copy with several names is charged under one that explains it" {
  expect second_copy([named("a copy", :unseen), named("a", :stayed(stored(0, 0)))])
    is :needless(Charge { path: "a", cause: :shifted_time(_, _), cost: 4096, .. })
}

test "a real change under any of its names lets a copy off" {
  expect second_copy([named("a", :stayed(stored(0, 0))), named("b", :stayed(stored(1, 1)))])
    == :changed(Appearance { night: 1, path: "b", cost: 4096 })
}

test "a copy isn't charged if the night before couldn't be examined" {
  expect second_copy([named("a", :hidden)]) == :not_judged
}

test "empty files are never charged" {
  var ledger = Ledger.new()
  for id in 0..2 {
    ledger.enter(0, Stored { ..stored(id, 0), size: 0 }, [named("{id}", :unseen)])
  }

  expect ledger.entries.all(entry => entry.verdict == :empty)
}

test "a charge says when its contents first appeared" {
  var ledger = Ledger.new()
  for night in 3..6 { ledger.enter(night, stored(night, 0), [named("a", :unseen)]) }
  expect ledger.charges().map(charge => (charge.night, charge.first_stored)) == [(4, 3), (5, 3)]
}

test "a copy appears on its first night, under the name that its verdict gives or else its first" {
  var ledger = Ledger.new()
  ledger.enter(0, stored(0, 0), [named("first", :unseen), named("z", :unseen)])
  ledger.enter(1, stored(0, 0), [named("a later link", :unseen)])
  ledger.enter(1, stored(1, 0, 60), [named("a", :unseen), named("charged", :stayed(stored(0, 0)))])
  ledger.enter(2, stored(2, 0), [named("a", :unseen), named("changed", :stayed(stored(9, 9)))])
  ledger.enter(3, stored(3, 0), [named("not judged", :unseen), named("z", :hidden)])
  expect ledger.entries.map(entry => entry.appearance()) == [
    Appearance { night: 0, path: "first", cost: 4096 },
    Appearance { night: 1, path: "charged", cost: 4096 },
    Appearance { night: 2, path: "changed", cost: 4096 },
    Appearance { night: 3, path: "not judged", cost: 4096 },
  ]
}
