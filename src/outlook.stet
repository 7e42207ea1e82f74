// Says what is still filling the drive, from what the latest nights stored.
import ./copies { Night }
import ./events { Event }
import ./ledger { Entry }
import ./recurrence
import ./space { ByteCount }

pub type NightCount = Int where it >= 1, "has to be 1 or more"

pub const default_nights: NightCount = 7

// The nights that an outlook covers. The last is the latest snapshot's.
pub data Nights { first: Night, last: Night } where first <= last

pub fn Nights.count(self) -> Int { @last - @first + 1 }

// Takes the run of snapshots that are a night apart. Its oldest is left out, as what that one
// stored may be of any age.
pub fn choose_nights(run: Nights, wanted: NightCount) -> Nights? {
  claim (result is none) == (run.first == run.last)
  claim if result is some(nights) {
    nights.last == run.last and nights.count() == min(wanted, run.count() - 1)
  }

  if run.first == run.last { return none }
  Nights { first: max(run.first, run.last - wanted) + 1, last: run.last }
}

// A NIGHTLY event that missed this many of the latest snapshots has stopped.
const nights_to_stop = 3

pub type Standing = at_work | stopped(last_struck: Night) | not_recurring

pub fn standing_of(event: Event, latest: Night) -> Standing {
  if event.heading is :on_and_off(_) { return :at_work }
  if not recurrence.is_nightly(event) { return :not_recurring }
  last_struck = event.charges.map(charge => charge.night).max() else panic("an event has copies")
  if latest - last_struck >= nights_to_stop { :stopped(last_struck) } else { :at_work }
}

// What an outlook starts from, apart from the survey.
pub data Basis { nights: Nights, free: ByteCount }

pub data Outlook {
  basis: Basis,
  stored: List<Entry>,
  standings: List<Standing>,  // in the order of the report's events
}

pub fn make(entries: [Entry], ranked: [Event], basis: Basis) -> Outlook {
  nights = basis.nights
  stored = entries.filter(entry => entry.cost > 0 and nights.first <= entry.night <= nights.last)
  standings = ranked.map(event => standing_of(event, nights.last))
  Outlook { basis, stored, standings }
}
