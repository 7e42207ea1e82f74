// Tells one-time accidents from causes that recur. The two can be of one kind and fall on one
// night, as when the clocks change while an indexer is touching a few files every night. So each
// file is followed first, and only what that leaves is judged by whole nights.
import ./copies { Night }
import ./events { Event, Heading, Kind, Mishap, kind_of, mishap_of }
import ./ledger { Charge }
import ./paths { folder_of }
import ./renames/spans { LateArrival, SlowRenames }

// Two can be an accident and its repair.
pub const times_to_recur = 3

// A streak survives a weekend, or a night or two when the backup failed.
const longest_pause = 2

// A night that hits this many times the usual number of copies is left out of a nightly cause.
const outlier_ratio = 10

// A night that cost this many times the third costliest isn't expected again.
const large_ratio = 10

// Takes what each night cost an event, or a block of the outlook.
pub fn large_nights(costs: Map<Night, Int>) -> List<Night> {
  third_costliest = costs.values().sorted().reversed().get(2) else return []
  costs.keys().filter(night => costs[night] > 0 and costs[night] / large_ratio >= third_costliest)
}

// Takes nights in order, with no repeats.
fn has_nightly_run(nights: [Night]) -> Bool {
  claim result == any i in 2..nights.size { nights[i] == nights[i - 2] + 2 }

  for last in times_to_recur - 1..nights.size {
    if nights[last] - nights[last + 1 - times_to_recur] == times_to_recur - 1 { return true }
  }

  false
}

pub fn nights_of(charges: [Charge]) -> List<Night> {
  claim every night: Night {
    result.has(night) == any charge in charges { charge.night == night }
  }

  claim every i in 1..result.size { result[i - 1] < result[i] }

  Set.of(charges.map(charge => charge.night)).keys().sorted()
}

// Splits nights that are in order at each long pause, and keeps the parts with a nightly run.
fn streaks(nights: [Night]) -> List<[Night]> {
  var found = List<[Night]>(), start = 0
  for end in 1..=nights.size {
    if end < nights.size and nights[end] - nights[end - 1] <= longest_pause + 1 { continue }
    if has_nightly_run(nights[start..end]) { found.push(nights[start..end]) }
    start = end
  }

  found
}

// One mishap on one night.
data Incident { night: Night, mishap: Mishap }

fn incident_of(charge: Charge) -> Incident {
  Incident { night: charge.night, mishap: mishap_of(charge.cause) }
}

// The incident's heading if it doesn't recur. The nights of a slow rename share one.
fn one_time(incident: Incident, slow_renames: SlowRenames) -> Heading {
  night = incident.night
  :renamed_folder(from, to) = incident.mishap else return :once(night, incident.mishap)
  :once(slow_renames.get(LateArrival { night, from, to }) else night, incident.mishap)
}

// What a cause does each night, if it strikes different files. Folders that go from one parent to
// another are one routine, as when a dated folder is filed every day.
type Routine = mishap(Mishap) | filing(from: Text?, to: Text?)

fn parent_of(folder: Str) -> Text? {
  if folder.is_empty() { none } else { "{folder_of(folder)}" }
}

fn routine_of(charge: Charge) -> Routine {
  mishap = mishap_of(charge.cause)
  :renamed_folder(from, to) = mishap else return :mishap(mishap)
  :filing(parent_of(from), parent_of(to))
}

data Hit { file: Size, kind: Kind, night: Night }

fn hit_of(charge: Charge) -> Hit {
  Hit { file: charge.file, kind: kind_of(mishap_of(charge.cause)), night: charge.night }
}

// Returns each file's own nightly streaks, in which one kind of cause hits it night after night.
fn find_streak_hits(charges: [Charge]) -> Set<Hit> {
  var nights_hit = Map<(Size, Kind), List<Night>>()
  for charge in charges {
    hit = hit_of(charge)
    edit nights = nights_hit.get_or_insert((hit.file, hit.kind), [])
    if nights.last() != hit.night { nights.push(hit.night) }
  }

  var found = Set<Hit>()
  for (file, kind), nights in nights_hit {
    for streak in streaks(nights) {
      for night in streak { found.add(Hit { file, kind, night }) }
    }
  }

  found
}

// A file that was only just written can't have a streak yet. If it has been hit on every night
// since, along with files that do have one, then it has the same cause. Returns those hits.
fn find_young_hits(charges: [Charge], streak_hits: Set<Hit>) -> Set<Hit> {
  var with_streaks = Set<Incident>()
  for charge in charges {
    if streak_hits.has(hit_of(charge)) { with_streaks.add(incident_of(charge)) }
  }

  var found = Set<Hit>()
  for charge in charges {
    // The files of the first snapshot may be of any age.
    if charge.first_stored == 0 or charge.night == charge.first_stored { continue }
    hit = hit_of(charge)
    if streak_hits.has(hit) { continue }
    before = Hit { ..hit, night: charge.night - 1 }
    is_always_hit = charge.night == charge.first_stored + 1 or found.has(before)
    if is_always_hit and with_streaks.has(incident_of(charge)) { found.add(hit) }
  }

  found
}

// Returns the median, or else the next count down, that three nights come close to. Otherwise an
// accident and its repair could be the usual.
fn usual_count(counts: [Int]) -> Int? {
  counts.sorted().first_items(counts.size / 2 + 1).last_where(usual => {
    counts.count(count => max(count, usual) < min(count, usual) * outlier_ratio) >= times_to_recur
  })
}

// Takes the number of copies that a mishap hit on each night, and returns the nights of a nightly
// cause. Those that hit far more are judged again by themselves, as the cause may have grown.
fn nightly_nights(counts: Map<Night, Int>) -> Set<Night> {
  var joined = Set<Night>(), waiting = counts.keys().sorted()
  while not waiting.is_empty() {
    var left_out = List<Night>()
    for streak in streaks(waiting) {
      usual = usual_count(streak.map(night => counts[night])) else continue
      for night in streak {
        if counts[night] < usual * outlier_ratio { joined.add(night) } else { left_out.push(night) }
      }
    }

    waiting = left_out
  }

  joined
}

// Returns the incidents of routines that happen night after night, though to different files. A
// slow rename counts wholly on the first night that it was charged, or it could make up a run by
// itself.
fn find_nightly_incidents(charges: [Charge], slow_renames: SlowRenames) -> Set<Incident> {
  var found = Set<Incident>()
  for _, alike in charges.group_by(routine_of) {
    var first_nights = Map<Heading, Night>(), counted_on = Map<Incident, Night>()
    var counts = Map<Night, Int>()
    for charge in alike {
      incident = incident_of(charge)
      night = first_nights.get_or_insert(one_time(incident, slow_renames), charge.night)
      counts.increment(night)
      counted_on[incident] = night
    }

    nightly = nightly_nights(counts)
    for incident, night in counted_on {
      if nightly.has(night) { found.add(incident) }
    }
  }

  found
}

// Returns the nights when a mishap mostly hit files that it keeps coming back to, as a weekly job's
// would, if there are enough of them.
fn on_and_off_nights(charges: [Charge]) -> List<Night> {
  var nights_hit = Map<Size, Set<Night>>()
  for charge in charges {
    nights_hit.get_or_insert(charge.file, Set()).add(charge.night)
  }

  var nights = List<Night>()
  for night, hit in charges.group_by(charge => charge.night) {
    repeats = hit.count(charge => nights_hit[charge.file].size >= times_to_recur)
    if repeats * 2 >= hit.size { nights.push(night) }
  }

  if nights.size < times_to_recur { [] } else { nights }
}

fn find_on_and_off_incidents(charges: [Charge]) -> Set<Incident> {
  var found = Set<Incident>()
  for mishap, same in charges.group_by(charge => mishap_of(charge.cause)) {
    for night in on_and_off_nights(same) { found.add(Incident { night, mishap }) }
  }

  found
}

// Returns the nights that cost each kind's nightly event far more than its others, if it can spare
// them. Such a night is still the event's if a file's own streak is on it.
fn find_accidents(
  charges: [Charge],
  streak_hits: Set<Hit>,
  is_in_nightly: fn(Charge) -> Bool,
) -> Set<(Kind, Night)> {
  var costs = Map<Kind, Map<Night, Int>>(), with_streaks = Set<(Kind, Night)>()
  for charge in charges {
    if not is_in_nightly(charge) { continue }
    hit = hit_of(charge)
    costs.get_or_insert(hit.kind, Map()).get_or_insert(hit.night, 0) += charge.cost
    if streak_hits.has(hit) { with_streaks.add((hit.kind, hit.night)) }
  }

  var found = Set<(Kind, Night)>()
  for kind, by_night in costs {
    large = large_nights(by_night)
    emptied = large.count(night => not with_streaks.has((kind, night)))
    if by_night.size - emptied < times_to_recur { continue }
    for night in large { found.add((kind, night)) }
  }

  found
}

pub type Patterns {
  streak_hits: Set<Hit>,
  young_hits: Set<Hit>,  // of the files that were taken into others' streaks
  nightly_incidents: Set<Incident>,
  on_and_off_incidents: Set<Incident>,
  accidents: Set<(Kind, Night)>,  // the nights that are split from each nightly event
  slow_renames: SlowRenames,
}

// Takes the charges in the order of their nights. Each rule sees only the copies that the ones
// before it left, so that a copy that one cause accounts for can't help another to seem to recur.
pub fn find(take charges: List<Charge>, slow_renames: SlowRenames) -> Patterns {
  // The unexplained group is never split. `mark_of` judges it whole.
  charges.retain(charge => charge.cause is not :unexplained(_))

  // 1. The same files, night after night.
  streak_hits = find_streak_hits(charges)
  young_hits = find_young_hits(charges, streak_hits)
  var rest = charges.filter(charge => {
    hit = hit_of(charge)
    not streak_hits.has(hit) and not young_hits.has(hit)
  })

  // 2. Different files, night after night.
  nightly_incidents = find_nightly_incidents(rest, slow_renames)
  rest.retain(charge => not nightly_incidents.has(incident_of(charge)))

  // 3. The same files, now and then.
  on_and_off_incidents = find_on_and_off_incidents(rest)

  // Only now is it known what each night cost a nightly event. What's split from one is ONE-TIME,
  // and isn't judged again.
  accidents = find_accidents(charges, streak_hits, charge => {
    hit = hit_of(charge)
    streak_hits.has(hit) or young_hits.has(hit) or nightly_incidents.has(incident_of(charge))
  })

  Patterns {
    streak_hits,
    young_hits,
    nightly_incidents,
    on_and_off_incidents,
    accidents,
    slow_renames,
  }
}

// Whether an event with this heading may be charged for the copy.
pub spec fn fits(heading: Heading, charge: Charge) -> Bool {
  mishap = mishap_of(charge.cause)
  match heading {
    :once(night, its_mishap) =>
      its_mishap == mishap and (night == charge.night or mishap is :renamed_folder(_, _))
    :nightly(kind) => kind == kind_of(mishap)
    :on_and_off(its_mishap) => its_mishap == mishap
    :unexplained => charge.cause is :unexplained(_)
  }
}

// Returns the heading of the event that the copy is charged to.
pub fn Patterns.heading(self, charge: Charge) -> Heading {
  claim fits(result, charge)
  claim (result is :unexplained) == (charge.cause is :unexplained(_))

  incident = incident_of(charge)
  if incident.mishap is :unexplained { return :unexplained }
  hit = hit_of(charge)
  if @streak_hits.has(hit) { return :nightly(hit.kind) }
  if @young_hits.has(hit) or @nightly_incidents.has(incident) {
    is_accident = @accidents.has((hit.kind, hit.night))
    return if is_accident { one_time(incident, @slow_renames) } else { :nightly(hit.kind) }
  }

  if @on_and_off_incidents.has(incident) { return :on_and_off(incident.mishap) }
  one_time(incident, @slow_renames)
}

// The first snapshot's duplicates may be of any age, so they say nothing of what a night costs.
pub fn growth(event: Event) -> List<Charge> { event.charges.filter(charge => charge.night > 0) }

// How an event recurs, for the report and the outlook alike.
pub type Mark =
  | unmarked
  | nightly
  | on_and_off
  | both  // Only the unexplained group can be. It's titled NIGHTLY, but is never taken to stop.

// Takes an event with just the copies that are counted. The unexplained group has no one cause, so
// those alone decide its mark.
pub fn mark_of(event: Event) -> Mark {
  match event.heading {
    :once(_, _) => :unmarked
    :nightly(_) => :nightly
    :on_and_off(_) => :on_and_off
    :unexplained => mark_of_unexplained(growth(event))
  }
}

fn mark_of_unexplained(take charges: List<Charge>) -> Mark {
  is_nightly = has_nightly_run(nights_of(charges))
  streak_hits = find_streak_hits(charges)
  charges.retain(charge => not streak_hits.has(hit_of(charge)))
  is_on_and_off = not on_and_off_nights(charges).is_empty()
  match (is_nightly, is_on_and_off) {
    (false, false) => :unmarked
    (true, false) => :nightly
    (false, true) => :on_and_off
    (true, true) => :both
  }
}

// A cause may recur on the drive, and yet not in the folder that a report keeps to.
pub fn recurs_here(event: Event) -> Bool { nights_of(event.charges).size >= times_to_recur }
