// What a snapshot holds. Hard links give one stored copy many names, in many snapshots.
import system { FileTime }
import ./paths { folders_above, is_within }

// A snapshot's position, from 0 for the oldest.
pub type Night = Size

pub data Owner { user: Int, group: Int }

// One inode of a regular file.
pub data Stored {
  id: Size,        // the same for all of the inode's names
  contents: Size,  // the same for copies that are known to hold the same bytes
  size: Size,
  cost: Size,  // the bytes that it takes on the disk
  modified: FileTime,
  mode: Int,
  owner: Owner,
  device: Int,
}

// The path is relative to the top of the snapshot.
pub data File { path: Text, stored: Stored }

pub data Snapshot {
  files: Map<Text, Stored>,   // by path
  unread: Set<Text> = Set(),  // the paths that could not be examined, with "" for the top
}

// Whether the path is in a part that couldn't be examined.
pub spec fn Snapshot.hides(self, path: Str) -> Bool {
  any place in @unread { is_within(path, place) }
}

// What `hides` says, for the code to use.
pub fn Snapshot.is_unread(self, path: Str) -> Bool {
  claim result == @hides(path)

  if @unread.is_empty() { return false }
  @unread.has(path) or folders_above(path).any(folder => @unread.has(folder))
}

// Whether the name was seen not to hold these contents.
pub fn Snapshot.has_lost(self, path: Str, contents: Size) -> Bool {
  @files.get(path)?.contents != contents and not @is_unread(path)
}
