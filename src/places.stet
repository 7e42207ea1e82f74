// Finds the few files and folders that account for what some copies cost.
import ./ledger { Appearance }
import ./paths { folders_above }

// A name can be a file on one night and a folder on another. The top is the folder "".
pub data Place { path: Text, is_folder: Bool }

pub data Share {
  place: Place,
  cost: Int,      // not counting what's listed beneath it
  is_rest: Bool,  // whether anything is listed beneath it
}

// A place is listed if it holds at least one of this many equal parts of the cost.
const parts = 4

fn places_above(path: Str) -> List<Place> {
  folders_above(path).map(folder => Place { path: folder, is_folder: true })
}

// Returns the costliest first, and then by path.
pub fn find(listed: [Appearance]) -> List<Share> {
  var unlisted = Map<Place, Int>()
  for one in listed {
    unlisted.get_or_insert(Place { path: one.path, is_folder: false }, 0) += one.cost
    for folder in places_above(one.path) { unlisted.get_or_insert(folder, 0) += one.cost }
  }

  enough = listed.sum(one => one.cost).ceil_div(parts)
  var shares = List<Share>(), above_listed = Set<Place>()

  // A folder's path is shorter than all that it holds, so this works up from the files.
  for place in unlisted.keys().sorted_by(place => -place.path.size) {
    cost = unlisted[place]
    is_listed = if place.path.is_empty() { cost > 0 } else { cost >= enough }
    if not is_listed { continue }
    shares.push(Share { place, cost, is_rest: above_listed.has(place) })
    for folder in places_above(place.path) {
      unlisted[folder] -= cost
      above_listed.add(folder)
    }
  }

  shares.sorted_by(share => (-share.cost, share.place.path[..], share.place.is_folder))
}
