import ./events { Heading }
import ./ledger { Charge }

fn charge(night: Night, cost: Size) -> Charge {
  Charge { night, path: "f", cause: :unexplained(:new_name), cost, file: 0, first_stored: 0 }
}

// The standing of an event that struck on these nights, when the latest is night 9.
fn standing(heading: Heading, nights: [Night]) -> Standing {
  standing_of(Event { heading, charges: nights.map(night => charge(night, 1)) }, 9)
}

expect standing(:nightly(:times), [5, 6, 7]) == :at_work
expect standing(:nightly(:times), [4, 5, 6]) == :stopped(6)
expect standing(:on_and_off(:modes), [1, 3, 5]) == :at_work
expect standing(:once(7, :renamed_folder("a", "b")), [7, 8, 9]) == :not_recurring
expect standing(:unexplained, [1, 2, 3, 7]) == :at_work
expect standing(:unexplained, [1, 2, 3, 6]) == :stopped(6)
expect standing(:unexplained, [0, 1, 2, 8, 9]) == :not_recurring
