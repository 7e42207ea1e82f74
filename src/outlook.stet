// Says what is still filling the drive, from what the latest nights stored.
import ./copies { Night }
import ./ledger { Entry }
import ./space { ByteCount }

pub type NightCount = Int where it >= 1, "has to be 1 or more"

pub const default_nights: NightCount = 7

// The nights that an outlook covers. The last is the latest snapshot's.
pub data Nights { first: Night, last: Night } where first <= last

pub fn Nights.count(self) -> Int { @last - @first + 1 }

// Takes the run of snapshots that are a night apart. Its oldest is left out, as what that one
// stored may be of any age.
pub fn choose_nights(run: Nights, wanted: NightCount) -> Nights? {
  claim (result is none) == (run.first == run.last)
  claim if result is some(nights) {
    nights.last == run.last and nights.count() == min(wanted, run.count() - 1)
  }

  if run.first == run.last { return none }
  Nights { first: max(run.first, run.last - wanted) + 1, last: run.last }
}

// What an outlook starts from, apart from the survey.
pub data Basis { nights: Nights, free: ByteCount }

pub data Outlook { basis: Basis, stored: List<Entry> }

pub fn make(entries: [Entry], basis: Basis) -> Outlook {
  nights = basis.nights
  stored = entries.filter(entry => entry.cost > 0 and nights.first <= entry.night <= nights.last)
  Outlook { basis, stored }
}
