// Compares a survey of generated backups with a slow model that knows how they were made.
import file_details
import io
import system { FakeDisk, FileTime }
import ./catalog { Catalog }
import ./survey { Survey }

// In the order of a walk.
table Place | path: Str {
  a_f       | "a/f"
  a_g       | "a/g"
  b_f       | "b/f"
}

// Two of them have the same size.
table Contents | text: Str {
  one          | "one"
  two          | "two"
  three        | "three"
}

data Source { contents: Contents, is_touched: Bool, is_link_refused: Bool }
type Files = [Source?; 3]
type Nights = List<Files> where it.size <= 8

fn is_linked(nights: [Files], night: Int, place: Int) -> Bool {
  night > 0
    and nights[night][place] is some(now)
    and nights[night - 1][place] is some(before)
    and now.contents == before.contents
    and now.is_touched == before.is_touched
    and not now.is_link_refused
}

fn path_of(night: Int, place: Int) -> Path {
  top: Path = "./{night}"
  top.inside(Place.all[place].path) else panic("it's a plain path")
}

fn back_up(nights: [Files], night: Int) {
  for folder in ["a", "b"] { io.make_folders("./{night}/{folder}") }
  for place, source in nights[night] {
    file = source else continue
    path = path_of(night, place)
    if is_linked(nights, night, place) {
      file_details.make_hard_link(path_of(night - 1, place), path)
    } else {
      time = FileTime.from_seconds(if file.is_touched { 60 } else { 0 })
      io.save(path, file.contents.text, durable: false)
      file_details.set_times(path, time, time)
    }
  }
}

fn arrives(nights: [Files], night: Int, place: Int) -> Bool {
  night > 0 and nights[night][place] is not none and nights[night - 1][place] is none
}

// Whether the name arrives just as a file with the same file name and other contents leaves.
fn replaces_namesake(nights: [Files], night: Int, place: Int) -> Bool {
  other = 2 - place  // a/g has no namesake, and stands for its own.
  arrives(nights, night, place)
    and nights[night][other] is none
    and nights[night - 1][other] is some(before)
    and nights[night][place]?.contents != before.contents
}

// Whether any name arrives with contents that have left another.
fn may_have_renames(nights: [Files], night: Int) -> Bool {
  [0, 1, 2].any(
    to => arrives(nights, night, to) and nights[..night].any(files => {
      [0, 1, 2].any(from => {
        contents = nights[night][to]?.contents
        files[from]?.contents == contents and nights[night][from]?.contents != contents
      })
    })
  )
}

// Whether a fresh copy of stored contents is needless. Returns none if that depends on whether a
// file was renamed, which is a guess.
fn is_needless(nights: [Files], night: Int, place: Int, contents: Contents) -> Bool? {
  for seen in reverse 0..night {
    before = nights[seen][place] else continue
    if before.contents == contents {
      if not replaces_namesake(nights, night, place) { return true }
      for later in seen + 1..night {
        if [0, 1, 2].any(other => arrives(nights, later, other)) { return none }
      }

      return true
    }

    for later in seen + 1..night {
      for other in 0..3 {
        is_arrival =
          nights[later][other]?.contents == before.contents and nights[later - 1][other] is none
        if is_arrival { return none }
      }
    }

    return false
  }

  if not replaces_namesake(nights, night, place) { return true }
  if may_have_renames(nights, night) { none } else { false }
}

test "just the needless copies are charged, once each" (nights: Nights)
    with Fs, Disk, FileInfo, FileControl = FakeDisk.new() {
  var catalog = Catalog.new(), survey = Survey.new()
  for night in 0..nights.size { back_up(nights, night) }
  for night in 0..nights.size { survey.add(catalog.read("./{night}")) }
  expect catalog.problems.is_empty()

  charges = survey.ledger.charges()
  var stored = List<Contents>()
  for night, files in nights {
    for place, source in files {
      times =
        charges.count(charge => charge.night == night and charge.path == Place.all[place].path)
      if source is some(file) and not is_linked(nights, night, place) {
        needless = if stored.has(file.contents) {
          is_needless(nights, night, place, file.contents)
        } else {
          false
        }

        expect if needless is some(is_so) {
          times == if is_so { 1 } else { 0 }
        } else {
          times <= 1
        }

        stored.push(file.contents)
      } else {
        expect times == 0
      }
    }
  }

  expect survey.ledger.entries.size == stored.size
}
