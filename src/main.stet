// unshared DRIVE
// unshared SNAPSHOT SNAPSHOT...
//
// Exits with 0 after a full survey, with 1 if parts couldn't be read, and with 2 if there's no
// survey or outlook to make.
import cli
import io
import system
import ./catalog { Catalog }
import ./events
import ./ledger { Entry }
import ./outlook { Basis, NightCount, Nights }
import ./recurrence
import ./report
import ./scope { Scope }
import ./shelf { Location, Unordered }
import ./space
import ./survey { Survey }

// The survey never changes the backups, or any other file.
claim never uses files except [files.read]
claim never uses programs

type Folders = List<cli.File> where it.size > 0

// Finds unchanged files that hard-linked snapshots stored afresh, and ranks the events to blame.
// Name the folder that holds the snapshots, or the snapshots themselves, oldest first.
data Options {
  folders: Folders,
  reverse: Bool,  // the first snapshot is the newest, as with backup.0
  copies: Bool,  // list each block's copies, with their costs in bytes
  only: Scope?,  // count just the copies in this folder, a path from the top of each snapshot
  outlook: Bool,  // follow the report with what's still filling the drive, and how long it has
  nights: NightCount?,  // how many of the latest snapshots the outlook covers, or else 7
  free: space.Amount?,  // the outlook's free space, such as 500GB, in place of the drive's own
}
  where outlook or (nights is none and free is none), "--nights and --free need --outlook",
    only is none or not outlook, "--only can't go with --outlook, as the room is the whole drive's"

Options is cli.Cli {
  folders as "FOLDER",
  reverse as "-r --reverse",
  copies as "-c --copies",
  only as "--only FOLDER",
  nights as "--nights N",
  free as "--free SIZE"
}

fn complain(exit_code: u8, message: Str) -> u8 {
  io.report(exit_code, "unshared: {system.unquoted_line(message)}")
}

fn list_problems(catalog: Catalog) {
  for problem in catalog.problems { _ = complain(1, "{problem}") }
}

fn run(snapshots: [Location], options: Options, outlook_basis: Basis?) -> u8 {
  require snapshots.size >= 2

  var catalog = Catalog.new(), survey = Survey.new()
  var is_folder_found = false
  for snapshot in snapshots {
    survey.add(catalog.read(snapshot.path))
    if options.only is some(scope) and not is_folder_found {
      is_folder_found = scope.may_have_files(survey.memory.last_night)
    }
  }

  if options.only is some(scope) and not is_folder_found and not scope.is_top() {
    list_problems(catalog)
    return complain(2, "no snapshot has a file in {scope}")
  }

  // Whether a cause recurs is judged on the whole drive, whichever copies are counted.
  patterns = recurrence.find(survey.ledger.charges(), survey.memory.spans.slow_renames)
  selected = options.only?.select(survey.ledger.entries)
  counted: [Entry] = if selected is some(entries) { entries } else { survey.ledger.entries }
  ranked = events.rank(ledger.charges_among(counted), charge => patterns.heading(charge))
  names = snapshots.map(snapshot => snapshot.name)
  var text = report.write(counted, ranked, names, options.copies, options.only)
  if outlook_basis is some(basis) {
    forecast = outlook.make(
      survey.ledger.entries,
      ranked,
      basis,
      survey.memory.last_night,
      charge => { patterns.heading(charge) },
    )

    text += report.write_outlook(forecast, ranked, names, options.copies)
  }

  io.with_stdout(add => add(text)) catch e { return complain(2, "the report was lost: {e}") }

  if catalog.problems.is_empty() { return 0 }
  list_problems(catalog)
  complain(
    1,
    "{catalog.problems.size.with_noun("path")} couldn't be read, so there may be more waste",
  )
}

type NoOutlook = no_nights | unknown_space

fn find_basis(snapshots: [Location], options: Options) -> Basis {
  closing_run = Nights { first: shelf.closing_run_start(snapshots), last: snapshots.size - 1 }
  nights = outlook.choose_nights(closing_run, options.nights else outlook.default_nights)
    else fail NoOutlook.no_nights
  free = options.free?.bytes
    else space.free_at(snapshots[nights.last].path)
    else fail NoOutlook.unknown_space
  Basis { nights, free }
}

pub fn main() -> u8 {
  options = cli.read<Options>("unshared") catch e { return cli.report(e) }
  paths = options.folders.map(folder => folder.path())
  snapshots = shelf.find(paths, options.reverse) catch e {
    advice = "name the snapshots oldest first"
    return complain(2, match e {
      io.Error(error) => "{error}"
      Unordered(:weekday(day)) => "{day} doesn't say which week; {advice}"
      Unordered(:mixed(one, other)) => "can't tell if {one} or {other} is older; {advice}"
    })
  }

  if snapshots.size < 2 {
    return complain(2, "found {snapshots.size.with_noun("snapshot")}, and a survey needs two")
  }

  if shelf.doubt_order(snapshots) is some(warning) { _ = complain(0, warning) }
  if not options.outlook { return run(snapshots, options, none) }

  basis = find_basis(snapshots, options) catch e {
    latest = snapshots[snapshots.size - 1].name
    return complain(2, match e {
      :no_nights => "an outlook needs the snapshot before {latest} to be of the same tier"
      :unknown_space => "can't tell how much space is free at {latest}; give it with --free"
    })
  }

  run(snapshots, options, basis)
}
