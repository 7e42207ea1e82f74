// Gives each stored copy one verdict, on the night that it first appears.
import ./causes { Cause, Past, earlier_copy, explain, is_borne_out, last_held }
import ./copies { Night, Stored }

// One of the names that a copy has on its first night.
pub data Name { path: Text, past: Past }

// A needless copy.
pub data Charge {
  night: Night,
  path: Text,
  cause: Cause,
  cost: Size,
  file: Size,           // the same for copies that replaced one another, but not for twins
  first_stored: Night,  // when its contents first appeared
}

// Where a copy first appeared, and what it takes.
pub data Appearance { night: Night, path: Text, cost: Size }

pub fn Charge.appearance(self) -> Appearance {
  Appearance { night: @night, path: @path, cost: @cost }
}

pub type Verdict =
  | first                // no earlier copy holds these contents
  | empty                // there are no contents to share
  | changed(Appearance)  // the file really changed, to contents that happened to be stored already
  | not_judged           // an earlier night couldn't be examined, so the file may have changed
  | needless(Charge)

pub data Entry {
  id: Size,
  contents: Size,
  cost: Size,
  night: Night,
  first_name: Text,
  verdict: Verdict,
}

// A copy with several names goes under the one that its verdict gives, or else its first.
pub fn Entry.appearance(self) -> Appearance {
  path = match @verdict {
    :needless(charge) => charge.path
    :changed(change) => change.path
    :first | :empty | :not_judged => @first_name
  }

  Appearance { night: @night, path, cost: @cost }
}

pub type Ledger {
  pub readonly entries: List<Entry> = [],
  ids: Set<Size> = Set(),
  first_stored: Map<Size, Night> = Map(),  // by contents
  files: Map<Size, Size> = Map(),          // each charge's `file`, by its copy's id
}
  claim every id: Size {
    @ids.has(id) == any entry in @entries { entry.id == id }
  }
  claim every contents: Size {
    @first_stored.has(contents) == any entry in @entries { entry.contents == contents }
  }
  // No copy is entered twice.
  claim every i in 0..@entries.size {
    every j in 0..i { @entries[j].id != @entries[i].id }
  }
  // The first copy of any contents is never charged.
  claim every i in 0..@entries.size {
    if @entries[i].verdict is :needless(_) {
      any j in 0..i { @entries[j].contents == @entries[i].contents }
    }
  }
  // A charge is for just the space that its copy takes.
  claim every entry in @entries {
    if entry.verdict is :needless(charge) { charge.cost == entry.cost }
  }
  claim every entry in @entries {
    if entry.verdict is :changed(change) { change.cost == entry.cost }
  }

pub fn Ledger.new() -> Ledger { Ledger {} }

pub fn Ledger.has(self, stored: Stored) -> Bool { @ids.has(stored.id) }

// Whether this file is known to have held no other contents when it was last seen.
pub spec fn is_unchanged(past: Past, now: Stored) -> Bool {
  past is not :edited | :hidden
    and (if last_held(past) is some(before) { before.contents == now.contents })
}

// Judges a copy whose contents have been stored since the night `first_stored`.
fn judge_repeat(
  night: Night,
  stored: Stored,
  names: [Name],
  first_stored: Night,
  files: Map<Size, Size>,
) -> Verdict {
  require names.size > 0
  claim (result is :needless(_)) == every name in names { is_unchanged(name.past, stored) }
  claim if result is :needless(charge) { charge.night == night }

  claim if result is :needless(charge) {
    charge.cost == stored.cost and any name in names {
      name.path == charge.path and is_borne_out(charge.cause, name.past, stored)
    }
  }

  // A real change is under the first name that changed.
  claim if result is :changed(change) {
    change.night == night and change.cost == stored.cost and any i in 0..names.size {
      names[i].path == change.path
        and names[i].past is not :hidden
        and not is_unchanged(names[i].past, stored)
        and every j in 0..i { is_unchanged(names[j].past, stored) }
    }
  }

  if names.first_where(name => explain(name.past, stored) is none) is some(name) {
    if name.past is :hidden { return :not_judged }
    return :changed(Appearance { night, path: name.path, cost: stored.cost })
  }

  explained = names.find_where(name => explain(name.past, stored) is not some(:unexplained(_)))
  name = names[explained else 0]
  cause = explain(name.past, stored) else panic("every name has a cause")
  earlier = earlier_copy(name.past)?.id else stored.id
  :needless(Charge {
    night,
    path: name.path,
    cause,
    cost: stored.cost,
    file: files.get(earlier) else earlier,
    first_stored,
  })
}

// Enters a copy, unless it's there already.
pub fn Ledger.enter(edit self, night: Night, stored: Stored, names: [Name]) {
  require names.size > 0
  spec earlier = old @entries
  spec is_new = every entry in earlier { entry.id != stored.id }
  claim if not is_new { @entries == earlier }
  claim if is_new {
    @entries.size == earlier.size + 1
      and @entries[..earlier.size] == earlier
      and @entries[earlier.size].id == stored.id
      and @entries[earlier.size].contents == stored.contents
      and @entries[earlier.size].cost == stored.cost
      and @entries[earlier.size].night == night
  }

  // A copy is charged just when it repeats stored contents, and none of its names really changed.
  claim if is_new {
    (@entries[earlier.size].verdict is :needless(_))
      == (stored.size > 0
        and (any entry in earlier { entry.contents == stored.contents })
        and every name in names { is_unchanged(name.past, stored) })
  }

  claim if is_new and @entries[earlier.size].verdict is :needless(charge) {
    charge.night == night and any name in names {
      name.path == charge.path and is_borne_out(charge.cause, name.past, stored)
    }
  }

  if @ids.has(stored.id) { return }
  verdict: Verdict = match @first_stored.get(stored.contents) {
    _ if stored.size == 0 => :empty
    none => :first
    some(first_stored) => judge_repeat(night, stored, names, first_stored, @files)
  }

  @ids.add(stored.id)
  if verdict is :needless(charge) { @files[stored.id] = charge.file }
  if not @first_stored.has(stored.contents) { @first_stored[stored.contents] = night }
  @entries.push(Entry {
    id: stored.id,
    contents: stored.contents,
    cost: stored.cost,
    night,
    first_name: names[0].path,
    verdict,
  })
}

pub fn Ledger.charges(self) -> List<Charge> {
  claim result == charges_among(@entries)
  claim result.sum(charge => charge.cost)
    == @entries.sum(entry => if entry.verdict is :needless(_) { entry.cost } else { 0 })

  charges_among(@entries)
}

pub fn charges_among(entries: [Entry]) -> List<Charge> {
  claim every entry in entries {
    if entry.verdict is :needless(charge) { result.has(charge) }
  }

  claim every charge in result {
    any entry in entries { entry.verdict == :needless(charge) }
  }

  claim result.size == entries.count(entry => entry.verdict is :needless(_))
  claim if every entry in entries {
    if entry.verdict is :needless(charge) { charge.cost == entry.cost }
  } {
    result.sum(charge => charge.cost)
      == entries.sum(entry => if entry.verdict is :needless(_) { entry.cost } else { 0 })
  }

  entries.filter_map(entry => if entry.verdict is :needless(charge) { charge } else { none })
}

// The real changes, to contents that were already stored.
pub fn changes_among(entries: [Entry]) -> List<Appearance> {
  claim every entry in entries {
    if entry.verdict is :changed(change) { result.has(change) }
  }

  claim every change in result {
    any entry in entries { entry.verdict == :changed(change) }
  }

  claim result.size == entries.count(entry => entry.verdict is :changed(_))

  entries.filter_map(entry => if entry.verdict is :changed(change) { change } else { none })
}
