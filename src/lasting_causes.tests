// Draws causes that last, and accidents beside them, and checks which are told to be which.
import ./causes { Cause, Clue }
import ./copies { Night, Snapshot }
import ./events { Heading, kind_of, mishap_of }
import ./ledger { Charge }
import ./outlook { Basis, Nights }
import ./recurrence
import ./samples { charged_entry, hits, shifted }

fn explained_causes() -> List<Cause> {
  [
    shifted(1),
    shifted(3600),
    shifted(86_400),
    :changed_mode(0o644, 0o600),
    samples.chown,
    :renamed(:file("a", "b")),
    :incomplete_night(0),
  ]
}

// Returns the copies that are STILL AT WORK, in an outlook on every night up to the last.
fn still_at_work(unsorted: [Charge], last: Night) -> List<Charge> {
  charges = unsorted.sorted_by(charge => charge.night)
  entries = charges.map(charge => charged_entry(charge))
  patterns = recurrence.find(charges, Map())
  ranked = events.rank(charges, charge => patterns.heading(charge))
  basis = Basis { nights: Nights { first: 1, last }, free: 0 }
  latest = Snapshot { files: Map(), unread: Set.of([""]) }
  forecast = outlook.make(entries, ranked, basis, latest, charge => patterns.heading(charge))
  forecast.blocks
    .filter(block => block.group is :at_work(_))
    .flat_map(block => ledger.charges_among(block.entries))
}

type Gap = Int where 2 <= it <= 8
type Gaps = List<Gap> where 3 <= it.size <= 6
type Files = Int where 1 <= it <= 12

test "a job that keeps coming back to the same files is still at work, whatever it does to them" (
  gaps: Gaps,
  files: Files,
  nightly_files: Files?,  // others, which were struck in the same way on the first nights
) {
  for cause in explained_causes() + Clue.all.map(clue => Cause.unexplained(clue)) {
    var job = List<Charge>(), others = List<Charge>(), night = 0
    for gap in gaps {
      night += gap
      job += hits([Night(night)], cause, 0, files)
    }

    if nightly_files is some(count) {
      for early in 1..=4 { others += hits([Night(early)], cause, 100, count) }
    }

    expect still_at_work(job + others, Night(night + 5)).filter(charge => charge.file < 100) == job
  }
}

// Returns each copy with its heading.
fn headings(unsorted: [Charge]) -> List<(Charge, Heading)> {
  charges = unsorted.sorted_by(charge => charge.night)
  patterns = recurrence.find(charges, Map())
  charges.map(charge => (charge, patterns.heading(charge)))
}

table Level | files: Int {
  one       | 1
  nine      | 9
  ten       | 10
  hundred   | 100
}

type Length = Int where 3 <= it <= 7
type Stages = List<(Level, Length)> where 1 <= it.size <= 4

test "a cause that strikes new files every night is nightly, however its size changes for good" (
  stages: Stages,
) {
  cause = each(explained_causes())
  var charges = List<Charge>(), night = 0
  for (level, length) in stages {
    for _ in 0..length {
      night += 1
      charges += hits([Night(night)], cause, charges.size, level.files)
    }
  }

  for (_, heading) in headings(charges) { expect heading == :nightly(kind_of(mishap_of(cause))) }
}

type MiddleNight = Int where 2 <= it <= 6
type Ratio = Int where 10 <= it <= 1_000_000

data Accident { night: MiddleNight, files: Files, ratio: Ratio, are_files_new: Bool }
type Accidents = List<Accident> where 1 <= it.size <= 2

test "an accident that dwarfs a nightly cause of its kind is one-time, and the cause isn't" (
  accidents: Accidents,
  is_same_file: Bool,
) {
  cause = each(explained_causes())
  var charges = List<Charge>()
  for night in 1..=7 {
    charges += hits([Night(night)], cause, if is_same_file { 0 } else { night }, 1)
  }

  for at, accident in accidents {
    first_stored = Night(if accident.are_files_new { accident.night - 1 } else { 0 })
    charges += hits([Night(accident.night)], cause, 100 * (at + 1), accident.files)
      .map(charge => Charge { ..charge, cost: Size(accident.ratio), first_stored })
  }

  // Only a file's own streak tells the cause's copies from the accident's on the same night.
  for (charge, heading) in headings(charges) {
    is_own_streak = is_same_file and charge.file == 0
    expect heading
      == if accidents.any(one => one.night == charge.night) and not is_own_streak {
        :once(charge.night, mishap_of(cause))
      } else {
        :nightly(kind_of(mishap_of(cause)))
      }
  }
}
