// Makes up backups, and surveys them.
import ./copies { Snapshot, Stored }
import ./samples { stored }
import ./survey { Survey }

// What a backup finds at a path. It has no contents if the path can't be examined.
pub data Source { path: Text, contents: Size?, seconds: Int = 0 }

// Links a file that's as it was the night before, if its path may be. The rest is stored afresh.
pub fn survey_of(nights: [List<Source>], may_link: fn(Str) -> Bool) -> Survey {
  var survey = Survey.new(), linkable = Map<Source, Stored>(), id = 0
  for sources in nights {
    last_night = replace(edit linkable, Map())
    var snapshot = Snapshot { files: Map() }
    for source in sources {
      contents = source.contents else {
        snapshot.unread.add(source.path)
        continue
      }

      kept = last_night.get(source) else stored(id, contents, source.seconds)
      snapshot.files[source.path] = kept
      if may_link(source.path) { linkable[source] = kept }
      id += 1
    }

    survey.add(snapshot)
  }

  survey
}

// Stores every file afresh each night, so that each has an entry, in the order given.
pub fn survey_afresh(nights: [List<Source>]) -> Survey { survey_of(nights, _ => false) }
