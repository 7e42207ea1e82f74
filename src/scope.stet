// The folder that a report keeps to.
import ./copies { Snapshot }
import ./ledger { Entry }
import ./paths { is_within }
import ./wording

// The folder's path from the top of each snapshot, with no closing slash. The top is "".
pub data Scope { folder: Text }

pub Scope is Shown {
  fn text(self) -> Text { wording.folder(@folder) }
}

pub Scope is FromText {
  misfit = "has to be a path from the top of each snapshot, with no slash first and no .. part"

  fn read(text: Str) -> Scope? {
    parts = text.split('/').list()
    if text.is_empty() or text.starts_with("/") or parts.has("..") { return none }
    Scope { folder: parts.filter(part => part is not "" | ".").join("/") }
  }
}

pub fn Scope.is_top(self) -> Bool { @folder.is_empty() }

// Whether a file with this path is in the folder, at any depth. One with the folder's name isn't.
spec fn is_in(path: Str, folder: Str) -> Bool {
  folder.size == 0 or (is_within(path, folder) and path != folder)
}

fn Scope.holds(self, path: Str) -> Bool {
  claim result == is_in(path, @folder)

  @is_top() or (path.starts_with(@folder) and path.get(@folder.size) == '/')
}

// Whether the snapshot has a file in the folder, or may have one in a part that couldn't be read.
pub fn Scope.may_have_files(self, snapshot: Snapshot) -> Bool {
  claim if snapshot.unread.is_empty() {
    result == any path, _ in snapshot.files { is_in(path, @folder) }
  }

  claim result or every path: Text {
    if is_in(path, @folder) { not snapshot.files.has(path) and not snapshot.hides(path) }
  }

  snapshot.files.any((path, _) => @holds(path))
    or snapshot.unread.any(
      place => place == @folder or @holds(place) or Scope { folder: place }.holds(@folder)
    )
}

// Returns the copies that were stored in the folder.
pub fn Scope.select(self, entries: [Entry]) -> List<Entry> {
  claim result == entries.filter(entry => is_in(entry.appearance().path, @folder))
  claim if @folder.size == 0 { result == entries }

  // Nothing that the report would list from these is outside the folder.
  claim every charge in ledger.charges_among(result) { is_in(charge.path, @folder) }
  claim every change in ledger.changes_among(result) { is_in(change.path, @folder) }

  entries.filter(entry => @holds(entry.appearance().path))
}
