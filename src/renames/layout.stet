// What each folder of tonight's snapshot holds, which tells whether it was left or is new.
import ../copies { Snapshot }
import ../paths { folder_of, folders_above, is_below }

// What's below a folder, at any depth.
data Holding { files: Int = 0, new_names: Int = 0, unread: Int = 0 }

pub type Layout { folders: Map<Text, Holding> = Map() }

pub fn Layout.new(snapshot: Snapshot, is_new_name: fn(Str) -> Bool) -> Layout {
  var layout = Layout {}
  var paths = List<Str>()
  for path, _ in snapshot.files { paths.push(path) }
  for siblings in paths.chunks_by(path => folder_of(path)) {
    new_names = siblings.count(path => is_new_name(path))
    for folder in folders_above(siblings[0]) {
      edit holding = layout.folders.get_or_insert(folder, Holding {})
      holding.files += siblings.size
      holding.new_names += new_names
    }
  }

  for path in snapshot.unread {
    for folder in folders_above(path) {
      layout.folders.get_or_insert(folder, Holding {}).unread += 1
    }
  }

  layout
}

pub fn Layout.files_in(self, folder: Str) -> Int { @folders.get(folder)?.files else 0 }

pub fn Layout.unread_in(self, folder: Str) -> Int { @folders.get(folder)?.unread else 0 }

// Whether the folder holds files, and all of them have new names.
pub fn Layout.is_all_new(self, folder: Str) -> Bool {
  @folders.get(folder) is some(holding) and 0 < holding.files == holding.new_names
}

pub fn Layout.all_new_folders(self) -> List<Text> {
  @folders.keys().filter(folder => @is_all_new(folder))
}

// Whether a folder that may have been renamed holds no files, apart from those in its new place.
pub fn Layout.is_vacated(self, from: Str, to: Str) -> Bool {
  files = @files_in(from)
  files == 0 or (files == @files_in(to) and is_below(to, from))
}
