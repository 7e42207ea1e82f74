// Stages drives on a simulated machine, for the tests that run the real main.
import file_details
import io
import system { FileTime }
import server/scenarios { CommandResult, main_host, write_file }
import ../main

// Makes the drive d, from words such as "night/folder/file=contents".
pub fn with_files(files: Str, scene: fn()) {
  scenarios.run(main.main, autostart: false, scene: () => {
    for word in files.words() {
      (path, contents) = word.cut('=')
      write_file("d/{path}", contents else "")
    }

    scene()
  })
}

// Like `with_files`, but each file that isn't empty takes 4,096 bytes, as on most real disks.
pub fn with_pages(files: Str, scene: fn()) {
  padded = files.words().map(word => {
    (path, contents) = word.cut('=')
    if contents is some(text) { "{path}={page(text)}" } else { "{path}" }
  })

  with_files(padded.join(" "), scene)
}

fn page(text: Str) -> Text { text.pad_end(4096, '.') }

// Makes a drive where night 10 stored a manuscript afresh, with its time an hour later.
pub fn with_drive(scene: fn()) {
  with_files("", () => {
    store("drive/9/novel", 0)
    store("drive/10/novel", 3600)
    scene()
  })
}

// Returns the names of that many snapshots, as in "n1 n2 n3".
pub fn numbered(count: Size) -> Text { List.filled_by(count, at => "n{at + 1}").join(" ") }

// Returns the words for a file that has new contents in each snapshot: that snapshot's name.
pub fn rewritten(path: Str, snapshots: Str) -> Text {
  snapshots.words().map(name => "{name}/{path}={name} ").join("")
}

// Returns the words for letters that come in these numbers on the nights from n1. Each night's are
// filed on the next.
pub fn filing(counts: [Size], is_last_filed: Bool = true) -> Text {
  var files = ""
  for at, count in counts {
    for n in 0..count {
      name = "letter-{at + 1}{if count == 1 { "" } else { "abcdefghij"[n..n + 1] }}"
      files += "n{at + 1}/Inbox/{name}={name} "
      if is_last_filed or at < counts.size - 1 { files += "n{at + 2}/Filed/{name}={name} " }
    }
  }

  files
}

// Writes a copy with this time.
pub fn store(path: Path, seconds: Int, text: Str = "It was a dark and stormy night") {
  write_file("{path}", text)
  time = FileTime.from_seconds(seconds)
  main_host().run_function(() => file_details.set_times(path, time, time))
}

// Gives a copy another name, as a backup does for a file that it finds unchanged.
pub fn link(from: Path, folder: Path, name: Str) {
  make_folder(folder)
  main_host().run_function(() => file_details.make_hard_link(from, "{folder}/{name}"))
}

// Backs up a file in d, on the nights from 1 to the last. It's stored afresh on the first and on
// those listed, always with the same time, and is linked on the others.
pub fn back_up(folder: Str, name: Str, last: Int, afresh: [Int]) {
  for night in 1..=last {
    if night == 1 or afresh.has(night) {
      store("d/{night}/{folder}/{name}", 0, page("{folder}/{name}"))
    } else {
      link("d/{night - 1}/{folder}/{name}", "d/{night}/{folder}", name)
    }
  }
}

pub fn make_folder(path: Path) { main_host().run_function(() => io.make_folders(path)) }

pub fn make_symlink(target: Path, path: Path) {
  main_host().run_function(() => file_details.make_symlink(target, path))
}

pub fn deny_access(path: Path) { main_host().run_function(() => file_details.chmod(path, 0)) }

// What a run gives if there's no survey or outlook to make.
pub fn refusal(message: Str) -> CommandResult {
  CommandResult { exit_code: 2, stderr: "unshared: {message}\n" }
}

// Returns the lines that begin a report's events.
pub fn titles(report: Str) -> List<Text> {
  report.lines().filter(row => row.get(1) == '.' and row.get(2) == ' ').map(row => "{row}")
}
