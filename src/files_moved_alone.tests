// Compares the survey with generated histories of two files that each move alone, and may be edited
// as they go. The model knows which file is which, where the survey has only their file names.
import ./sample_backups { Source, survey_afresh }
import ./survey { Survey }

type Few = Int where 0 <= it <= 2

data Whereabouts { folder: Few, draft: Few }

type Nights = List<[Whereabouts; 2]> where it.size <= 8

// Stores both files afresh each night, so that a file's entry is at `night * 2 + file`.
fn survey_of(nights: Nights) -> Survey {
  survey_afresh(nights.map(files => List.filled_by(2, file => Source {
    path: "{file}-{files[file].folder}/novel-{file}",
    contents: file * 3 + files[file].draft,
  })))
}

test "a file that keeps its file name is never charged for a change" (nights: Nights) {
  entries = survey_of(nights).ledger.entries
  for night in 1..nights.size {
    for file, now in nights[night] {
      if now.draft == nights[night - 1][file].draft { continue }
      is_stored = nights[..night].any(files => files[file].draft == now.draft)
      verdict = entries[night * 2 + file].verdict
      expect if is_stored { verdict is :changed(_) } else { verdict is :first }
    }
  }
}

// One that goes back to an old name may be taken for a change to what it last held there.
test "a file is charged if it moves unchanged to a name that it never had" (nights: Nights) {
  entries = survey_of(nights).ledger.entries
  for night in 1..nights.size {
    for file, now in nights[night] {
      is_new_name = nights[..night].all(files => files[file].folder != now.folder)
      if is_new_name and now.draft == nights[night - 1][file].draft {
        expect entries[night * 2 + file].verdict is :needless(_)
      }
    }
  }
}
