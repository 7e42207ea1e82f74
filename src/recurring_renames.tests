// Follows backups through the survey, to see which of their events are said to recur.
import ./events { Heading, Mishap }
import ./recurrence
import ./sample_backups { Source, survey_of }

// Links what's unchanged since the night before, as a backup does. Returns each needless copy's
// heading, by its night and path, apart from the first night's duplicates.
fn headings_of(nights: [List<Source>]) -> Map<(Size, Text), Heading> {
  survey = survey_of(nights, _ => true)
  charges = survey.ledger.charges()
  patterns = recurrence.find(charges, survey.memory.spans.slow_renames)
  later = charges.filter(charge => charge.night > 0)
  Map.of(later, charge => ((charge.night, charge.path), patterns.heading(charge)))
}

test "three folders that are each renamed once aren't nightly for sharing a contract" {
  nights = ["1/a 2/b 3/c", "1/x 2/b 3/c", "1/x 2/y 3/c", "1/x 2/y 3/z"].map(folders => {
    folders.words().map(folder => Source { path: "{folder}/contract", contents: 0 })
  })

  expect headings_of(nights).values() == [
    :once(1, :renamed_folder("1/a", "1/x")),
    :once(2, :renamed_folder("2/b", "2/y")),
    :once(3, :renamed_folder("3/c", "3/z")),
  ]
}

test "a rename isn't nightly for taking three nights to back up" {
  nights = [("a", 3), ("b", 1), ("b", 2), ("b", 3)].map(((folder, files)) => {
    List.filled_by(Size(files), file => Source { path: "{folder}/{file}", contents: file })
  })

  expect headings_of(nights).values() == List.filled(3, Heading.once(1, :renamed_folder("a", "b")))
}

const night_count = 6

type LaterNight = Int where 1 <= it < night_count
type Delay = Int where 0 <= it <= 2

// Each file is left out for some nights after the rename.
data Renamed { night: LaterNight, delays: [Delay; 3] }
type Folders = List<Renamed> where it.size <= 4

test "a folder that's renamed once never recurs, if just two share a parent" (folders: Folders) {
  nights = List.filled_by(night_count, night => {
    var sources = List<Source>()
    for number, folder in folders {
      name = if night < folder.night {
        "{number / 2}/old{number}"
      } else {
        "{number / 2}/new{number}"
      }

      sources.push(Source { path: "{name}/contract", contents: 0 })
      for file, delay in folder.delays {
        if folder.night <= night < folder.night + delay { continue }
        sources.push(Source { path: "{name}/{file}", contents: 1 + number * 3 + file })
      }
    }

    sources
  })

  headings = headings_of(nights)
  for number, folder in folders {
    // A contract that comes alone, while another stays put, doesn't show the rename.
    is_contract_alone =
      folder.delays.all(delay => delay > 0) and folders.any(other => other.night != folder.night)
    for (_, path), heading in headings {
      if not path.contains("/new{number}/") { continue }
      expect if is_contract_alone and path.ends_with("contract") {
        heading is :unexplained
      } else {
        heading is :once(_, :renamed_folder(_, _))
      }
    }
  }
}

// Whether each of three files is touched, night by night.
type Touches = List<[Bool; 3]> where it.size <= 8

fn touched_files(touches: Touches, are_twins: Bool) -> List<List<Source>> {
  List.filled_by(touches.size + 1, night => List.filled_by(3, file => Source {
    path: "{file}",
    contents: if are_twins { 0 } else { file },
    seconds: touches[..night].count(is_touched => is_touched[file]) * 86_400,
  }))
}

test "what recurs doesn't depend on whether files are twins" (touches: Touches) {
  expect headings_of(touched_files(touches, are_twins: true))
    == headings_of(touched_files(touches, are_twins: false))
}

table Move | from: Str  | to: Str {
  beside   | "Clients/" | "Authors/"
  up       | "Clients/" | ""
  deeper   | "Clients/" | "Clients/Old/2026/"
  top      | ""         | "Documents/"
  into_own | ""         | "a/"
}

// The files, below the folder that moves, are left out for these numbers of nights after it.
type Delays = [Delay; 4]

// Returns the nights from the one before the move, until every file has arrived.
fn slow_move(move: Move, delays: Delays) -> List<List<Source>> {
  paths = ["a/emma", "a/x/sanditon", "b/romola", "todo"]
  List.filled_by(4, night => {
    // It's new each night, and comes first even if nothing else does.
    folder = if night == 0 { move.from } else { move.to }
    var sources: List<Source> = [Source { path: "{folder}diary", contents: 10 + night }]
    for file, path in paths {
      if night == 0 or night > delays[file] {
        sources.push(Source { path: "{folder}{path}", contents: file })
      }
    }

    sources
  })
}

fn Move.mishap(self) -> Mishap {
  :renamed_folder(@from.trim_suffix("/"), @to.trim_suffix("/"))
}

test "one move of a folder is one event, wherever it goes and however its files arrive" (
  move: Move,
  delays: Delays,
) {
  began = Size(1 + (delays.min() else panic("there are four")))
  expect headings_of(slow_move(move, delays)).values()
    == List.filled(4, Heading.once(began, move.mishap()))
}

test "a rename is another event once its old folder has reappeared" {
  move = each(Move.beside, Move.deeper, Move.top)
  var nights = slow_move(move, [0, 2, 2, 0])
  nights[2].push(Source { path: "{move.from}stray", contents: 99 })
  expect headings_of(nights).values()
    == [1, 1, 3, 3].map(night => Heading.once(Size(night), move.mishap()))
}

// What comes before a dated folder's name, before and after it's filed.
table Filing | from: Str       | to: Str {
  across     | "Inbox/"        | "Filed/"
  in_place   | "Inbox/new-"    | "Inbox/old-"
  from_top   | ""              | "Filed/2026/"
  to_top     | "Office/Inbox/" | ""
}

// A folder may be filed on any night. Each of its two files is then left out for some nights.
type Days = List<[Delay; 2]?> where it.size <= 7

// The headings when the folders are filed on their nights, from 1, and their files have arrived.
fn filing_headings(filing: Filing, days: Days) -> Map<(Size, Text), Heading> {
  headings_of(List.filled_by(days.size + 3, night => {
    var sources: List<Source> = [Source { path: "{filing.from}diary", contents: 99 }]
    for day, filed in days {
      delays = filed else continue
      for file, delay in delays {
        if day < night <= day + delay { continue }
        parent = if night <= day { filing.from } else { filing.to }
        sources.push(Source { path: "{parent}{day}/scan-{day}-{file}", contents: day * 2 + file })
      }
    }

    sources
  }))
}

test "folders that are filed alike recur just if three nights running each see one begin" (
  filing: Filing,
  days: Days,
) {
  var began = Map<Text, Int>()  // by the new folder
  for day, filed in days {
    if filed is some([a, b]) { began["{filing.to}{day}"] = day + 1 + min(a, b) }
  }

  // The nights of a run, and then those that a pause of up to two nights parts from them.
  nights = began.values()
  var nightly = nights.filter(night => nights.has(night - 1) and nights.has(night + 1))
  for _ in days {
    nightly = nights.filter(night => nightly.any(other => (night - other).abs() <= 3))
  }

  headings = filing_headings(filing, days)
  expect headings.size == began.size * 2
  for (_, path), heading in headings {
    night = began[path.cut_last('/').0]
    expect if nightly.has(night) {
      heading == :nightly(:renames)
    } else {
      heading is :once(first, :renamed_folder(_, _)) and first == night
    }
  }
}
