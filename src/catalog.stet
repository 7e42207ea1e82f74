// Reads snapshots from the disk, and numbers their stored copies and their contents. Each inode is
// read once at most, and not at all unless another one has the same size.
import file_details
import file_trees
import io
import sha256
import system
import unix { Metadata }
import ./copies { Owner, Snapshot, Stored }

data Inode { device: Int, number: Int }

// One name of a copy, and what was found there.
data Sample { snapshot: Path, path: Text, found: Metadata }

// A copy that no other has matched in size, and so hasn't been read.
data Unmatched { id: Size, sample: Sample }

type Digest = [u8; 32]

pub type Catalog {
  copies: Map<Inode, Stored?> = Map(),     // none for one that couldn't be read
  by_size: Map<Size, Unmatched?> = Map(),  // none once that size has been seen twice
  contents: Map<Digest, Size> = Map(),     // the id of the first copy that had them
  pub readonly problems: List<io.Error> = [],
}

pub fn Catalog.new() -> Catalog { Catalog {} }

// A walk's own failures don't say which snapshot they were in.
fn Catalog.report(edit self, snapshot: Path, path: Str, reason: system.FsError) {
  @problems.push(io.Error {
    path: if path.is_empty() { "{snapshot}" } else { "{snapshot}/{path}" },
    reason,
  })
}

fn digest_of(sample: Sample) -> Digest {
  file = io.Folder.open_to_read(sample.snapshot).open(sample.path)
  var hash = sha256.Sha256.new()
  file.read_with(f: chunk => hash.add(chunk))

  // The name may have been given to another file since it was listed, or the file written to.
  now = file_details.metadata_of(file)
  is_as_found = now.is_same_file(sample.found)
    and now.size == sample.found.size
    and now.modified == sample.found.modified
  if not is_as_found { fail file.error(:changed) }
  hash.digest()
}

// Returns the number for a new copy's contents, which is its own id unless they've been seen.
fn Catalog.number_contents(edit self, id: Size, size: Size, sample: Sample) -> Size {
  edit unmatched = @by_size.get(size) else {
    @by_size[size] = Unmatched { id, sample }
    return id
  }

  if unmatched.take() is some(first) {
    {
      @contents[digest_of(first.sample)] = first.id
    } catch e {
      @report(first.sample.snapshot, first.sample.path, e.reason)
    }
  }

  @contents.get_or_insert(digest_of(sample), id)
}

fn Catalog.new_copy(edit self, sample: Sample) -> Stored {
  found = sample.found
  (some(size), some(cost)) = (Size.of(found.size), Size.of(i128(found.blocks) * 512))
    else fail io.Error { path: sample.path, reason: :too_large }
  id = @copies.size
  Stored {
    id,
    contents: if size == 0 { id } else { @number_contents(id, size, sample) },
    size,
    cost,
    modified: found.modified,
    mode: found.mode,
    owner: Owner { user: found.user, group: found.group },
    device: found.device,
  }
}

// Returns none if an earlier try failed.
fn Catalog.copy_at(edit self, snapshot: Path, entry: file_trees.WalkEntry, path: Str) -> Stored? {
  found = file_trees.metadata_of(entry) else fail file_trees.error_at(entry, :missing)
  if found.kind != :file { fail file_trees.error_at(entry, :changed) }
  inode = Inode { device: found.device, number: found.inode }
  if @copies.get(inode) is some(known) {
    // If a snapshot is removed meanwhile, another file may be given one of its inode numbers.
    if known is some(stored) and (stored.size != found.size or stored.modified != found.modified) {
      fail file_trees.error_at(entry, :changed)
    }

    return known
  }

  stored = @new_copy(Sample { snapshot, path, found }) catch e {
    @copies[inode] = none
    fail e
  }

  @copies[inode] = stored
  stored
}

// Follows no symbolic link. Whatever can't be read is added to `problems`, and marked as unread.
pub fn Catalog.read(edit self, top: Path) -> Snapshot {
  var snapshot = Snapshot { files: Map() }
  file_trees.walk_in(io.Folder.open_to_read(top), entry => {
    path = system.decode_file_name(entry.relative_path)
    if entry.event is :failed(reason) {
      @report(top, path, reason)
      snapshot.unread.add(path)
    } else if entry.event is :found(:file) {
      stored = @copy_at(top, entry, path) catch e {
        @report(top, path, e.reason)
        none
      }

      if stored is some(found) { snapshot.files[path] = found } else { snapshot.unread.add(path) }
    }

    :enter
  }) catch e {
    @report(top, "", e.reason)
    snapshot.unread.add("")
  }

  snapshot
}
