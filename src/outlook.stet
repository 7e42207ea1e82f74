// Says what is still filling the drive, from what the latest nights stored.
import ./copies { Night, Snapshot }
import ./events { Event, Heading }
import ./history { lacks }
import ./ledger { Charge, Entry }
import ./recurrence
import ./space { ByteCount }

pub type NightCount = Int where it >= 1, "has to be 1 or more"

pub const default_nights: NightCount = 7

// The nights that an outlook covers. The last is the latest snapshot's.
pub data Nights { first: Night, last: Night } where first <= last

pub fn Nights.count(self) -> Int { @last - @first + 1 }

// Takes the run of snapshots that are a night apart. Its oldest is left out, as what that one
// stored may be of any age.
pub fn choose_nights(run: Nights, wanted: NightCount) -> Nights? {
  claim (result is none) == (run.first == run.last)
  claim if result is some(nights) {
    nights.last == run.last and nights.count() == min(wanted, run.count() - 1)
  }

  if run.first == run.last { return none }
  Nights { first: max(run.first, run.last - wanted) + 1, last: run.last }
}

// A NIGHTLY event that missed this many of the latest snapshots may have stopped.
const nights_to_stop = 3

pub type Standing =
  | at_work
  | unsure(last_struck: Night)  // it may only have had nothing to strike, as on a full drive
  | stopped(last_struck: Night)
  | not_recurring

// Whether the snapshot was seen to lack most of the names that the event struck on that night.
spec fn lacks_most(snapshot: Snapshot, event: Event, night: Night) -> Bool {
  struck = event.charges.filter(charge => charge.night == night)
  struck.count(charge => lacks(snapshot, charge.path)) * 2 > struck.size
}

fn standing_of(event: Event, last_night: Night, latest: Snapshot) -> Standing {
  claim if event.heading is :once(_, _) { result is :not_recurring }
  claim if event.heading is :nightly(_) {
    result is not :not_recurring
      and (result is :at_work) == any charge in event.charges { charge.night >= last_night - 2 }
  }

  claim if result is :stopped(night) | :unsure(night) {
    night < last_night - 2
      and (every charge in event.charges { charge.night <= night })
      and (result is :unsure(_)) == lacks_most(latest, event, night)
  }

  match recurrence.mark_of(event) {
    :unmarked => return :not_recurring
    :on_and_off | :both => return :at_work
    :nightly => {}
  }

  last_struck = event.charges.map(charge => charge.night).max() else panic("an event has copies")
  if last_night - last_struck < nights_to_stop { return :at_work }
  struck = event.charges.filter(charge => charge.night == last_struck)
  missing =
    struck.count(charge => not latest.files.has(charge.path) and not latest.is_unread(charge.path))
  if missing * 2 > struck.size { :unsure(last_struck) } else { :stopped(last_struck) }
}

// What an outlook starts from, apart from the survey.
pub data Basis { nights: Nights, free: ByteCount }

// What tells one block from the others. An event is known by its position in the report.
pub type Group = at_work(event: Size) | not_waste | set_aside

pub data Block {
  group: Group,
  entries: List<Entry>,
  pace: Int,  // in bytes a night, and 0 for what's set aside
}

spec fn exact_cost(entries: [Entry]) -> Int { entries.sum(entry => entry.cost) }

pub fn cost_of(entries: [Entry]) -> Int { entries.sum(entry => entry.cost) }

// Returns the position of each event that's still at work, or may be, by its heading.
fn find_at_work(ranked: [Event], standings: [Standing]) -> Map<Heading, Size> {
  proved require standings.size == ranked.size and every at in 0..ranked.size {
    if ranked[at].heading is :once(_, _) { standings[at] is :not_recurring }
  }

  claim every heading, at in result {
    at < ranked.size and ranked[at].heading == heading and heading is not :once(_, _)
  }

  var at_work = Map<Heading, Size>()
  for at, event in ranked {
    if standings[at] is :at_work | :unsure(_) { at_work[event.heading] = at }
  }

  at_work
}

fn group_of(entry: Entry, at_work: Map<Heading, Size>, heading_of: fn(Charge) -> Heading) -> Group {
  :needless(charge) = entry.verdict else return :not_waste
  if at_work.get(heading_of(charge)) is some(event) { :at_work(event) } else { :set_aside }
}

fn cost_by_night(entries: [Entry]) -> Map<Night, Int> {
  var costs = Map<Night, Int>()
  for entry in entries { costs.get_or_insert(entry.night, 0) += entry.cost }
  costs
}

// Returns each block's large nights. Takes the copies with none yet set aside.
fn find_large(stored: [Entry], group_for: fn(Entry) -> Group) -> Map<Group, List<Night>> {
  var large = Map<Group, List<Night>>()
  for group, entries in stored.group_by(group_for) {
    large[group] = recurrence.large_nights(cost_by_night(entries))
  }

  large
}

// Whether the pace, kept up for as many nights again, comes to no less than the block cost.
spec fn is_paced(block: Block, nights: Nights) -> Bool {
  if block.group is :set_aside {
    block.pace == 0
  } else {
    block.pace * nights.count() >= exact_cost(block.entries)
  }
}

fn make_block(
  group: Group,
  entries: [Entry],
  nights: Nights,
  large: Map<Group, List<Night>>,
) -> Block {
  claim result.group == group and result.entries == entries and is_paced(result, nights)

  if group is :set_aside { return Block { group, entries, pace: 0 } }
  Block { group, entries, pace: cost_of(entries).ceil_div(nights.count() - large[group].size) }
}

// Returns a block for each group, highest pace first. Ties go by event number, then NOT WASTE.
fn gather(
  stored: [Entry],
  nights: Nights,
  large: Map<Group, List<Night>>,
  group_for: fn(Entry) -> Group,
) -> List<Block> {
  claim every entry in stored {
    any block in result { block.group == group_for(entry) }
  }

  claim every i in 0..result.size {
    every j in 0..i { result[j].group != result[i].group }
  }

  claim every block in result {
    block.entries.size > 0
      and block.entries == stored.filter(entry => group_for(entry) == block.group)
  }

  claim result.sum(block => exact_cost(block.entries)) == exact_cost(stored)
  claim every block in result { is_paced(block, nights) }

  groups = stored.group_by(group_for)
  proof sum_by_groups(stored, group_for, groups, entry => entry.cost)
  var blocks = groups.entry_list().map(group => make_block(group.key, group.value, nights, large))
  blocks.sort_by(
    block => (-block.pace, if block.group is :at_work(event) { event } else { Int.max_value() })
  )
  blocks
}

pub data Outlook {
  basis: Basis,
  stored_cost: Int,
  stored_copies: Size,
  blocks: List<Block>,
  standings: List<Standing>,  // in the order of the report's events
}

// Takes the report's events, the latest snapshot, and the function that sorted the charges into
// those events.
pub fn make(
  entries: [Entry],
  ranked: [Event],
  basis: Basis,
  latest: Snapshot,
  heading_of: fn(Charge) -> Heading,
) -> Outlook {
  spec took_space = entries.filter(entry => {
    entry.cost > 0 and basis.nights.first <= entry.night <= basis.nights.last
  })

  // Each copy that took space on those nights is in exactly one block, and nothing else is in any.
  claim every entry in took_space {
    any block in result.blocks { block.entries.has(entry) }
  }

  claim every block in result.blocks {
    block.entries.size > 0 and every entry in block.entries { took_space.has(entry) }
  }

  claim every i in 0..result.blocks.size {
    every j in 0..i {
      every entry in result.blocks[i].entries { not result.blocks[j].entries.has(entry) }
    }
  }

  claim result.stored_cost == exact_cost(took_space) and result.stored_copies == took_space.size
  claim result.blocks.sum(block => exact_cost(block.entries)) == result.stored_cost

  // No ONE-TIME event counts toward a pace, and nothing uncharged is STILL AT WORK.
  claim every block in result.blocks {
    every entry in block.entries {
      match block.group {
        :at_work(at) => entry.verdict is :needless(charge)
          and at < ranked.size
          and heading_of(charge) == ranked[at].heading
          and ranked[at].heading is not :once(_, _)
        :not_waste => entry.verdict is not :needless(_)
        :set_aside => block.pace == 0
      }
    }
  }

  claim every block in result.blocks { is_paced(block, basis.nights) }

  // No event is STOPPED while most of the files that it last struck are missing.
  claim result.standings.size == ranked.size and every at in 0..ranked.size {
    if result.standings[at] is :stopped(night) {
      (any charge in ranked[at].charges { charge.night == night })
        and (every charge in ranked[at].charges { charge.night <= night })
        and not lacks_most(latest, ranked[at], night)
    }
  }

  nights = basis.nights
  stored = entries.filter(entry => entry.cost > 0 and nights.first <= entry.night <= nights.last)
  standings = ranked.map(event => standing_of(event, nights.last, latest))
  at_work = find_at_work(ranked, standings)
  large = find_large(stored, entry => group_of(entry, at_work, heading_of))
  blocks = gather(stored, nights, large, entry => {
    group = group_of(entry, at_work, heading_of)
    if large.get(group) is some(its_large) and its_large.has(entry.night) {
      Group.set_aside
    } else {
      group
    }
  })

  Outlook { basis, stored_cost: cost_of(stored), stored_copies: stored.size, blocks, standings }
}

pub fn Outlook.pace(self) -> Int { @blocks.sum(block => block.pace) }

// What the pace would be if the waste stopped, or none if no block is still at work.
pub fn Outlook.pace_without_waste(self) -> Int? {
  if not @blocks.any(block => block.group is :at_work(_)) { return none }
  @blocks.first_where(block => block.group is :not_waste)?.pace else 0
}

// Returns how many whole nights fit in the free space, or none if there's no limit.
pub fn room(free: ByteCount, pace: Int) -> Int? {
  require pace >= 0
  claim (result is none) == (pace == 0)
  claim if result is some(nights) { nights * pace <= free < (nights + 1) * pace }

  if pace == 0 { none } else { free / pace }
}
