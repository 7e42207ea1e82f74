// What a row of snapshots shows, for claims. The program itself keeps only the latest.
import ./causes { Cause, Past, is_borne_out }
import ./copies { Night, Snapshot, Stored }
import ./ledger { is_unchanged }

// Whether the snapshot was seen to lack the name, and didn't just hide it.
pub spec fn lacks(snapshot: Snapshot, path: Str) -> Bool {
  not snapshot.files.has(path) and not snapshot.hides(path)
}

// Whether the name held this copy on that night, and every night since was seen to lack it.
pub spec fn was_last_held(history: [Snapshot], path: Str, night: Int, held: Stored) -> Bool {
  0 <= night < history.size
    and history[night].files.get(path) == held
    and every later in night + 1..history.size { lacks(history[later], path) }
}

// Whether some name held these contents after that night, and doesn't hold them tonight.
pub spec fn left_after(history: [Snapshot], tonight: Snapshot, contents: Size, night: Int) -> Bool {
  any later in night + 1..history.size {
    any from, held in history[later].files {
      held.contents == contents and tonight.files.get(from)?.contents != contents
    }
  }
}

// Whether the name last held other contents, however long ago, or has been hidden since. It doesn't
// count if the new contents have left another name in that time, as they may have been renamed.
pub spec fn may_be_edited(
  history: [Snapshot],
  tonight: Snapshot,
  path: Str,
  contents: Size,
) -> Bool {
  any night in 0..history.size {
    history[night].files.get(path) is some(held)
      and (every later in night + 1..history.size { not history[later].files.has(path) })
      and (held.contents != contents
        or any later in night + 1..history.size { history[later].hides(path) })
      and not left_after(history, tonight, contents, night)
  }
}

// Whether the snapshots show what this past says of the name itself.
pub spec fn shows(history: [Snapshot], path: Str, past: Past) -> Bool {
  match past {
    :stayed(before) => was_last_held(history, path, history.size - 1, before)
    :returned(before, night) =>
      night < history.size - 1 and was_last_held(history, path, night, before)
    :moved(_, _) | :unseen => history.size == 0 or lacks(history[history.size - 1], path)
    :edited | :hidden => true  // Nothing is charged on these.
  }
}

// Whether the snapshots bear out the cause, for a name that holds `now` on the night after them.
pub spec fn shows_cause(history: [Snapshot], path: Str, cause: Cause, now: Stored) -> Bool {
  any past: Past {
    shows(history, path, past) and is_unchanged(past, now) and is_borne_out(cause, past, now)
  }
}

// The night that the report calls incomplete was read, and lacked a file that the night before
// held.
pub proof fn incomplete_night_was_read(history: [Snapshot], path: Str, night: Night, now: Stored) {
  require shows_cause(history, path, :incomplete_night(night), now)
  claim night + 1 < history.size and history[night].files.get(path)?.contents == now.contents
  claim every later in night + 1..history.size { lacks(history[later], path) }
}
