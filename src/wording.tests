import ./copies { Owner }
import ./events { Heading }
import ./samples { charge, hits, shifted }

fn shift_of(seconds: Int) -> Text {
  time_shift(FileTime.from_seconds(0), FileTime.from_seconds(seconds))
}

expect shift_of(1) == "under 2 seconds later"
expect shift_of(-2) == "2 seconds earlier"
expect shift_of(-3600) == "60 minutes earlier"
expect shift_of(86_400) == "1 day later"
expect shift_of(86_412) == "about 1 day later"

expect time_shift(FileTime.from_seconds(Int.max_value()), FileTime.from_seconds(Int.min_value()))
  == "about 213,503,982,334,601 days earlier"

expect evidence(:changed_mode(0o44, 0o4755), []) == "mode 044 became 4755"
expect evidence(:renamed(:folder("a/b", "")), []) == "a/b/ became ./"
expect evidence(:incomplete_night(0), ["mon", "tue", "wed"]) == "left out of the backup from tue"
expect evidence(:renamed(:file("a", "b")), []) == "a became b"

expect evidence(:changed_owner(Owner { user: 1, group: 2 }, Owner { user: 3, group: 4 }), [])
  == "owner 1:2 became 3:4"

test "each cause is reported under its own title" {
  root = Owner { user: 0, group: 0 }
  cases: List<(Cause, Str, Str)> = [
    (shifted(1), "Shifted times, as by rounding on another kind of disk", "Shifted times"),
    (shifted(77), "Shifted times", "Shifted times"),
    (:changed_mode(0o644, 0o600), "Changed modes", "Changed modes"),
    (:changed_owner(root, Owner { ..root, user: 1 }), "Changed owners", "Changed owners"),
    (:renamed(:folder("a", "b")), "Renamed folder", "Renamed folders or files"),
    (:renamed(:file("a", "b")), "Renamed or moved files", "Renamed folders or files"),
    (:incomplete_night(0), "Incomplete previous night", "Incomplete previous night"),
  ]

  for (cause, once, nightly) in cases {
    mishap = events.mishap_of(cause)
    charges = hits([1, 2, 3], cause)
    expect title(Event { heading: :once(1, mishap), charges }) == "ONE-TIME: {once}"
    expect title(Event { heading: :on_and_off(mishap), charges }) == "ON AND OFF: {once}"
    expect title(Event { heading: :nightly(events.kind_of(mishap)), charges })
      == "NIGHTLY: {nightly}"
  }
}

test "the unexplained group's title says ON AND OFF, unless the group also grows every night" {
  weekly = [charge(1, "f"), charge(6, "f"), charge(11, "f")]
  nightly = List.filled_by(3, n => charge(12 + n, "g", file: n + 1))
  expect title(Event { heading: :unexplained, charges: weekly }) == "UNEXPLAINED, ON AND OFF"
  expect title(Event { heading: :unexplained, charges: weekly + nightly }) == "UNEXPLAINED, NIGHTLY"
}

test "a cause that struck the copies counted on fewer than three nights is the whole drive's" {
  (heading, pattern, cause) = each(
    (Heading.nightly(:times), "NIGHTLY", "Shifted times"),
    (:on_and_off(:modes), "ON AND OFF", "Changed modes"),
  )

  twice = [charge(1, "f"), charge(1, "g"), charge(5, "f")]
  expect title(Event { heading, charges: twice }) == "{pattern} on the whole drive: {cause}"
  expect title(Event { heading, charges: twice + [charge(9, "f")] }) == "{pattern}: {cause}"
}
