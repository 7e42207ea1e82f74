import ./samples { stored }

test "other contents have no cause, whatever else differs" {
  now = stored(1, contents: 1, seconds: each(0, 3600), mode: each(0o644, 0o600))
  expect explain(:stayed(stored(0, 0)), now) is none
  expect explain(:returned(stored(0, 0), 0), now) is none
}

test "a time is blamed before a mode, unless it was only rounded" {
  past = Past.stayed(stored(0, 0))
  expect explain(past, stored(1, 0, seconds: each(-2, 2), mode: 0o600)) is some(:shifted_time(_, _))
  expect explain(past, stored(1, 0, seconds: 1, mode: 0o600)) == :changed_mode(0o644, 0o600)
  expect explain(past, stored(1, 0, seconds: 1)) is some(:shifted_time(_, _))
}

test "a changed owner is blamed, and another disk or no difference at all is unexplained" {
  past = Past.stayed(stored(0, 0))
  root = Owner { user: 0, group: 0 }
  expect explain(past, Stored { ..stored(1, 0), owner: root }) is some(:changed_owner(_, _))
  expect explain(past, Stored { ..stored(1, 0, 60), device: 2 }) == :unexplained(:other_disk)
  expect explain(past, stored(1, 0)) == :unexplained(:no_difference)
}

test "an owner is blamed after a mode, and before a time that was only rounded" {
  past = Past.stayed(stored(0, 0))
  root = Owner { user: 0, group: 0 }
  expect explain(past, Stored { ..stored(1, 0, mode: 0o600), owner: root })
    == :changed_mode(0o644, 0o600)
  expect explain(past, Stored { ..stored(1, 0, seconds: 1), owner: root })
    is some(:changed_owner(_, _))
}

test "an incomplete night is blamed only for a file that came back as it was" {
  past = Past.returned(stored(0, 0), 3)
  expect explain(past, stored(1, 0)) == :incomplete_night(3)
  expect explain(past, stored(1, 0, seconds: 60)) is some(:shifted_time(_, _))
}

test "the farthest times that a disk can hold are compared" {
  past = Past.stayed(stored(0, 0, seconds: Int.min_value()))
  expect explain(past, stored(1, 0, seconds: Int.max_value())) is some(:shifted_time(_, _))
}
