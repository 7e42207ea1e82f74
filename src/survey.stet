// Follows each file through the snapshots, oldest first, and enters each new copy in the ledger.
import ./causes { is_borne_out }
import ./copies { Night, Snapshot, Stored }
import ./history { may_be_edited, shows, shows_cause }
import ./ledger { Entry, Ledger, Name, is_unchanged }
import ./memory { Memory }
import ./pasts { past_of }
import ./renames
import ./renames/moves { Moved }

pub type Survey { pub readonly memory: Memory, pub readonly ledger: Ledger }

pub fn Survey.new() -> Survey { Survey { memory: Memory.new(), ledger: Ledger.new() } }

// A copy that no earlier night had, with all of its names.
data Fresh { stored: Stored, names: List<Name> }

fn Survey.find_fresh(self, tonight: Snapshot, moved: Moved) -> Map<Size, Fresh> {
  claim every id, fresh in result { fresh.stored.id == id }
  claim every path, stored in tonight.files {
    @ledger.has(stored)
      or (result.get(stored.id) is some(fresh) and any name in fresh.names { name.path == path })
  }

  claim every _, fresh in result {
    every name in fresh.names {
      if is_unchanged(name.past, fresh.stored) {
        not @memory.may_have_changed(name.path, fresh.stored.contents)
          and not may_be_edited(@memory.history, tonight, name.path, fresh.stored.contents)
      }
    }
  }

  claim every _, fresh in result {
    every name in fresh.names { shows(@memory.history, name.path, name.past) }
  }

  claim every id, fresh in result {
    (any _, stored in tonight.files { stored == fresh.stored }) and every name in fresh.names {
      tonight.files.get(name.path)?.id == id
        and if @memory.last_night.files.get(name.path) is some(before) {
          name.past == :stayed(before)
        }
    }
  }

  var by_id = Map<Size, Fresh>()
  for path, stored in tonight.files {
    if @ledger.has(stored) { continue }
    edit fresh = by_id.get_or_insert(stored.id, Fresh { stored, names: [] })
    leads = renames.leads_to(path, fresh.stored.contents, moved, @memory)
    past = past_of(path, fresh.stored, leads, @memory, tonight, moved.layout)
    fresh.names.push(Name { path, past })
  }

  by_id
}

// Whether the entry is for a fresh copy, and is charged only if all of that one's names are
// unchanged.
spec fn is_fair(entry: Entry, by_id: Map<Size, Fresh>) -> Bool {
  by_id.get(entry.id) is some(fresh)
    and entry.contents == fresh.stored.contents
    and (entry.verdict is not :needless(_)
      or every name in fresh.names { is_unchanged(name.past, fresh.stored) })
}

// Whether the entry is charged if it has to be, and then to a cause that one of its names bears
// out.
spec fn is_founded(entry: Entry, fresh: Fresh, night: Night, earlier: [Entry]) -> Bool {
  if entry.verdict is :needless(charge) {
    return charge.night == night and any name in fresh.names {
      name.path == charge.path and is_borne_out(charge.cause, name.past, fresh.stored)
    }
  }

  fresh.stored.size == 0
    or (every other in earlier { other.contents != fresh.stored.contents })
    or any name in fresh.names { not is_unchanged(name.past, fresh.stored) }
}

fn enter_all(edit book: Ledger, night: Night, by_id: Map<Size, Fresh>) {
  proved require every id, fresh in by_id { fresh.stored.id == id }
  spec earlier = old book.entries
  claim earlier.is_prefix_of(book.entries)
  claim every id, _ in by_id {
    any entry in book.entries { entry.id == id }
  }

  claim every i in earlier.size..book.entries.size { is_fair(book.entries[i], by_id) }
  claim every i in earlier.size..book.entries.size {
    by_id.get(book.entries[i].id) is some(fresh)
      and is_founded(book.entries[i], fresh, night, earlier)
  }

  for _, fresh in by_id { book.enter(night, fresh.stored, fresh.names) }
}

pub fn Survey.add(edit self, take tonight: Snapshot) {
  spec earlier = old @ledger.entries
  claim earlier.is_prefix_of(@ledger.entries)
  claim every _, stored in (old tonight).files { @ledger.has(stored) }
  claim identical(@memory.last_night, old tonight)
  claim identical(@memory.history, old @memory.history + [old tonight])

  // A copy isn't charged if the file really changed, under any of its names.
  claim every entry in @ledger.entries[earlier.size..] {
    every path, stored in (old tonight).files {
      if stored.id == entry.id and entry.verdict is :needless(_) {
        not (old @memory).may_have_changed(path, entry.contents)
          and not may_be_edited(old @memory.history, old tonight, path, entry.contents)
      }
    }
  }

  // A charge is for a name that the copy has tonight, and the earlier snapshots bear out its cause.
  claim every entry in @ledger.entries[earlier.size..] {
    if entry.verdict is :needless(charge) {
      charge.night == old @memory.nights
        and (old tonight).files.get(charge.path)?.id == entry.id
        and any _, stored in (old tonight).files {
          stored.id == entry.id
            and shows_cause(old @memory.history, charge.path, charge.cause, stored)
        }
    }
  }

  // A new copy of stored contents is charged if all of its names held those contents last night.
  claim every entry in @ledger.entries[earlier.size..] {
    entry.verdict is :needless(_)
      or (every other in earlier { other.contents != entry.contents })
      or any path, stored in (old tonight).files {
        stored.id == entry.id
          and (stored.size == 0
            or (old @memory.last_night).files.get(path)?.contents != entry.contents)
      }
  }

  moved = renames.find(@memory, tonight)
  by_id = @find_fresh(tonight, moved)
  enter_all(edit @ledger, @memory.nights, by_id)
  @memory.move_on(tonight, moved)
}
