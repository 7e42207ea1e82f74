import ./causes
import ./ledger { Ledger, Name }
import ./samples { stored }

test "a folder is read with or without its closing slash" {
  text = each("Clients/Eliot", "Clients/Eliot/", "./Clients//Eliot/.")
  expect Scope.read(text) == Scope { folder: "Clients/Eliot" }
}

expect Scope.read(each(".", "./")) == Scope { folder: "" }
expect Scope.read(each("", "/", "/Clients", "..", "../a", "a/..", "a/../b", "a/../")) is none

test "spaces, wildcards and dots that don't stand alone are parts of a folder's name" {
  folder = each("...", "..a/b..", ".hidden", " a ", "*")
  expect Scope.read(folder) == Scope { folder }
}

test "a folder holds what's below it, by whole names" {
  eliot = Scope { folder: "Clients/Eliot" }
  expect ["Clients/Eliot/f", "Clients/Eliot/a/b/f"].all(path => eliot.holds(path))
  expect not eliot.holds(
    each("Clients/Eliot", "Clients/Eliot-estate/f", "Clients/eliot/f", "Old/Clients/Eliot/f", "f")
  )
}

test "a copy with several names is in just the folder of the one that it goes under" {
  var ledger = Ledger.new()
  for id, past in [causes.Past.unseen, :stayed(stored(0, 0)), :stayed(stored(9, 9)), :hidden] {
    names = [Name { path: "a/f", past: :unseen }, Name { path: "b/f", past }]
    ledger.enter(id, stored(id, 0, seconds: id * 60), names)
  }

  // The needless copy and the real change go under the name that shows what happened.
  expect Scope { folder: "a" }.select(ledger.entries).map(entry => entry.id) == [0, 3]
  expect Scope { folder: "b" }.select(ledger.entries).map(entry => entry.id) == [1, 2]
}
