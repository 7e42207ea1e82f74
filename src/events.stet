// Gathers the needless copies into events, and ranks those by cost.
import system { FileTime }
import ./causes { Cause, is_rounding, nanos_between, nanos_per_second }
import ./copies { Night }
import ./ledger { Charge }

pub type Kind = times | modes | owners | renames | incomplete | unexplained

// What the copies of one night have in common when a single mishap would account for them all. One
// `chmod -R` changes different modes in different ways, so modes aren't told apart.
pub type Mishap =
  | zone_shift(seconds: Int)
  | rounded_times
  | reset_times
  | modes
  | owners
  | renamed_folder(from: Text, to: Text)
  | moved_files
  | incomplete
  | unexplained

pub table kind_of(mishap: Mishap) -> Kind {
  :zone_shift(_) or :rounded_times or :reset_times => :times
  :modes                                => :modes
  :owners                               => :owners
  :renamed_folder(_, _) or :moved_files => :renames
  :incomplete                           => :incomplete
  :unexplained                          => :unexplained
}

// Time zones are whole quarters of an hour from UTC, and at most 14 hours.
const zone_step = 15 * 60 * nanos_per_second
const widest_zone = 14 * 3600 * nanos_per_second

fn mishap_of_shift(from: FileTime, to: FileTime) -> Mishap {
  if is_rounding(from, to) { return :rounded_times }
  shift = nanos_between(from, to)
  if -widest_zone <= shift <= widest_zone and shift % zone_step == 0 {
    return :zone_shift(Int(shift) / nanos_per_second)
  }

  :reset_times
}

pub fn mishap_of(cause: Cause) -> Mishap {
  match cause {
    :shifted_time(from, to) => mishap_of_shift(from, to)
    :changed_mode(_, _) => :modes
    :changed_owner(_, _) => :owners
    :renamed(:folder(from, to)) => :renamed_folder(from, to)
    :renamed(:file(_, _)) => :moved_files
    :incomplete_night(_) => :incomplete
    :unexplained(_) => :unexplained
  }
}

// What tells one event from the others. A one-time event has the night on which it began.
pub type Heading = once(Night, Mishap) | nightly(Kind) | on_and_off(Mishap) | unexplained

pub fn Heading.kind(self) -> Kind {
  match self {
    :once(_, mishap) | :on_and_off(mishap) => kind_of(mishap)
    :nightly(kind) => kind
    :unexplained => :unexplained
  }
}

pub data Event { heading: Heading, charges: List<Charge> }

spec fn exact_cost(charges: [Charge]) -> Int { charges.sum(charge => charge.cost) }

pub fn total_cost(charges: [Charge]) -> Int { charges.sum(charge => charge.cost) }

// Returns the events, costliest first. Those that cost the same are in the order that they began.
pub fn rank(charges: [Charge], heading_of: fn(Charge) -> Heading) -> List<Event> {
  // Each charge is in just one event, the one with its heading, and the events hold nothing else.
  claim every charge in charges {
    any event in result { event.heading == heading_of(charge) }
  }

  claim every i in 0..result.size {
    every j in 0..i { result[j].heading != result[i].heading }
  }

  claim every event in result {
    event.charges == charges.filter(charge => heading_of(charge) == event.heading)
  }

  claim result.sum(event => exact_cost(event.charges)) == exact_cost(charges)
  claim every i in 1..result.size {
    exact_cost(result[i - 1].charges) >= exact_cost(result[i].charges)
  }

  groups = charges.group_by(heading_of)
  proof sum_by_groups(charges, heading_of, groups, charge => charge.cost)
  var events = groups.entry_list().map(group => Event { heading: group.key, charges: group.value })
  events.sort_by(event => -total_cost(event.charges))
  events
}
