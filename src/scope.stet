// The folder that a report keeps to.
import ./copies { Snapshot }
import ./ledger { Entry }
import ./wording

// The folder's path from the top of each snapshot, with no closing slash. The top is "".
pub data Scope { folder: Text }

pub Scope is Shown {
  fn text(self) -> Text { wording.folder(@folder) }
}

pub Scope is FromText {
  misfit = "has to be a path from the top of each snapshot, with no slash first and no .. part"

  fn read(text: Str) -> Scope? {
    parts = text.split('/').list()
    if text.is_empty() or text.starts_with("/") or parts.has("..") { return none }
    Scope { folder: parts.filter(part => part is not "" | ".").join("/") }
  }
}

pub fn Scope.is_top(self) -> Bool { @folder.is_empty() }

// Whether a file with this path is in the folder, at any depth.
fn Scope.holds(self, path: Str) -> Bool {
  @is_top() or (path.starts_with(@folder) and path.get(@folder.size) == '/')
}

// Whether the snapshot has a file in the folder, or may have one in a part that couldn't be read.
pub fn Scope.may_have_files(self, snapshot: Snapshot) -> Bool {
  snapshot.files.any((path, _) => @holds(path))
    or snapshot.unread.any(
      place => place == @folder or @holds(place) or Scope { folder: place }.holds(@folder)
    )
}

// Returns the copies that were stored in the folder.
pub fn Scope.select(self, entries: [Entry]) -> List<Entry> {
  entries.filter(entry => @holds(entry.appearance().path))
}
