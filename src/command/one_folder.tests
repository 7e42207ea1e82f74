// Runs the command with --only.
import server/scenarios { CommandResult, run_command }
import ./drives {
  back_up, deny_access, filing, link, make_folder, make_symlink, numbered, refusal, rewritten,
  store, titles, with_files, with_pages,
}

// Two clients' folders are renamed on the night that a third client comes.
const clients = "1/Clients/Eliot/drafts/romola.doc=romola 2/Clients/Eliot/sent/romola.doc=romola "
  + "1/Clients/Woolf/old/waves.doc=waves 2/Clients/Woolf/new/waves.doc=waves "
  + "1/Clients/Woolf/old/years.doc=years 2/Clients/Woolf/new/years.doc=years "
  + "2/Clients/Zola/nana.doc=nana 1/diary.txt=monday 2/diary.txt=tuesday"

test "a report on one folder numbers its events from 1" with scenarios {
  with_pages(clients, () => {
    expect run_command("d --only Clients/Eliot") == CommandResult {
      stdout: """
        2 snapshots, from 1 to 2, in Clients/Eliot/ only

        4.1 kB    1 copy  first copies of their contents
        4.1 kB    1 copy  needless
        8.2 kB  2 copies  in all

        1. ONE-TIME: Renamed folder
           cost   4.1 kB in 1 copy
           when   2 (the latest)
           what   Clients/Eliot/drafts/ became Clients/Eliot/sent/
           where  Clients/Eliot/sent/

        There are too few snapshots to tell whether a cause recurs.

        """,
    }
  })
}

test "a report on one folder lists its copies, and not those of a longer name" with scenarios {
  files = "1/Clients/Eliot/romola.doc=first 2/Clients/Eliot/romola.doc=second "
    + "3/Clients/Eliot/romola.doc=first 3/Clients/Eliot/letters/offer.txt=offer "
    + "3/Clients/Eliot/letters/spare.txt=offer 1/Clients/Eliot-estate/will.doc=will "
    + "2/Clients/Eliot-estate/will.doc=codicil 3/Clients/Eliot-estate/will.doc=will "
    + "2/Clients/Eliot-estate/deed.doc=deed 2/Clients/Eliot-estate/deed2.doc=deed"
  with_pages(files, () => {
    expect run_command("d --copies --only Clients/Eliot/") == CommandResult {
      stdout: """
        3 snapshots, from 1 to 3, in Clients/Eliot/ only

        12.3 kB  3 copies  first copies of their contents
         4.1 kB    1 copy  real changes, to contents that were already stored
         4.1 kB    1 copy  needless
        20.5 kB  5 copies  in all

        1. UNEXPLAINED
           cost   4.1 kB in 1 copy
           when   3 (the latest)
           what   a new name for contents that were already stored
           where  Clients/Eliot/letters/
           copy   4096 3/Clients/Eliot/letters/spare.txt

        NOT CHARGED: Real changes, to contents that were already stored
           cost   4.1 kB in 1 copy
           when   3 (the latest)
           where  Clients/Eliot/
           copy   4096 3/Clients/Eliot/romola.doc

        There are too few snapshots to tell whether a cause recurs.

        """,
    }
  })
}

test "a report's folder needn't be in every snapshot that's named" with scenarios {
  with_pages(clients, () => {
    expect run_command("d/2 d/1 --reverse --only Clients/Zola") == CommandResult {
      stdout: """
        2 snapshots, from d/1 to d/2, in Clients/Zola/ only

        4.1 kB  1 copy  first copies of their contents
        4.1 kB  1 copy  in all

        No needless copies were found.

        """,
    }
  })
}

test "a report on one folder works with tier names" with scenarios {
  var files = "weekly.0/Office/Inbox/letter-0=0"
  for n in 1..=3 {
    office = "daily.{3 - n}/Office"
    files += " {office}/Inbox/letter-{n}={n} {office}/Filed/letter-{n - 1}={n - 1}"
  }

  for n in 0..5 { files += " daily.1/Photos/fair-{n}.jpg=photo" }
  with_pages(files, () => {
    expect run_command("d --only Office") == CommandResult {
      stdout: """
        4 snapshots, from weekly.0 to daily.0, in Office/ only

        16.4 kB  4 copies  first copies of their contents
        12.3 kB  3 copies  needless
        28.7 kB  7 copies  in all

        1. NIGHTLY: Renamed folders or files
           cost   12.3 kB in 3 copies, about 4.1 kB each night it strikes
           when   3 of 4 nights, from daily.2 to daily.0 (the latest)
           what   Office/Inbox/letter-0 became Office/Filed/letter-0 (4.1 kB)
                  Office/Inbox/letter-1 became Office/Filed/letter-1 (4.1 kB)
                  Office/Inbox/letter-2 became Office/Filed/letter-2 (4.1 kB)
           where  Office/Filed/

        """,
    }
  })
}

test "a report on the top has every copy" with scenarios {
  with_pages(clients, () => {
    expect run_command("d --only .") == CommandResult {
      stdout: """
        2 snapshots, from 1 to 2, in ./ only

        24.6 kB  6 copies  first copies of their contents
        12.3 kB  3 copies  needless
        36.9 kB  9 copies  in all

        1. ONE-TIME: Renamed folder
           cost   8.2 kB in 2 copies
           when   2 (the latest)
           what   Clients/Woolf/old/ became Clients/Woolf/new/
           where  Clients/Woolf/new/

        2. ONE-TIME: Renamed folder
           cost   4.1 kB in 1 copy
           when   2 (the latest)
           what   Clients/Eliot/drafts/ became Clients/Eliot/sent/
           where  Clients/Eliot/sent/

        There are too few snapshots to tell whether a cause recurs.

        """,
    }
  })
}

test "a copy in the folder is judged against the whole drive" with scenarios {
  files = "1/Inbox/emma=emma 1/Inbox/notes=first 1/Forms/contract=blank 2/Zola/emma=emma "
    + "2/Zola/notes=blank 2/Zola/contract=blank 2/Forms/contract=blank"
  with_pages(files, () => {
    expect run_command("d --copies --only Zola").stdout.ends_with("""
      12.3 kB  3 copies  in all

      1. UNEXPLAINED
         cost   4.1 kB in 1 copy
         when   2 (the latest)
         what   a new name for contents that were already stored
         where  Zola/
         copy   4096 2/Zola/contract

      2. ONE-TIME: Renamed folder
         cost   4.1 kB in 1 copy
         when   2 (the latest)
         what   Inbox/ became Zola/
         where  Zola/
         copy   4096 2/Zola/emma

      NOT CHARGED: Real changes, to contents that were already stored
         cost   4.1 kB in 1 copy
         when   2 (the latest)
         where  Zola/
         copy   4096 2/Zola/notes

      There are too few snapshots to tell whether a cause recurs.

      """)
  })
}

test "a folder that's empty, begins with a slash or goes up is refused" with scenarios {
  with_pages(clients, () => {
    result = run_command("d --only={each("", "/Clients", "Clients/Eliot/../Woolf")}")
    expect result.exit_code == 2 and result.stdout == "" and result.stderr.contains("--only")
  })
}

test "there's no outlook for one folder, even the top" with scenarios {
  with_pages(clients, () => {
    result = run_command("d --only {each("Clients", ".")} --outlook --free 1GB")
    expect result.exit_code == 2 and result.stdout == "" and result.stderr.contains("--outlook")
    expect run_command("--help").stdout.contains("--only FOLDER")
  })
}

test "a folder that has no file in any snapshot is refused" with scenarios {
  with_pages(clients, () => {
    make_folder("d/2/Bare/inner")
    make_symlink("../diary.txt", "d/2/Bare/link")
    folder = each("diary.txt", "Clients/Eli", "Clients/*", "clients", "Eliot", "2/Clients", "Bare")
    expect run_command("d --only {folder}") == refusal("no snapshot has a file in {folder}/")
  })
}

test "a folder that only the oldest snapshot has isn't refused, nor one of empty files"
    with scenarios {
  with_files("1/Gone/a/f=1 2/Blank/f 3/diary=3", () => {
    (folder, row) = each(("Gone", "first copies"), ("Blank", "empty files"))
    result = run_command("d --only {folder}")
    expect result.exit_code == 0 and result.stdout.contains("1 copy  {row}")
  })
}

fn no_copies(folder: Str) -> Text {
  "2 snapshots, from 1 to 2, in {folder} only\n\n0 B  0 copies  in all\n\n"
    + "No needless copies were found.\n"
}

test "the top isn't refused, even if it has no files" with scenarios {
  with_files("", () => {
    for night in 1..=2 { make_folder("d/{night}") }
    expect run_command("d --only .") == CommandResult { stdout: no_copies("./") }
  })
}

test "a folder whose files are links to copies that were stored elsewhere costs nothing"
    with scenarios {
  with_files("1/Inbox/letter=Sir", () => {
    link("d/1/Inbox/letter", "d/2/Filed", "letter")
    expect run_command("d --only Filed") == CommandResult { stdout: no_copies("Filed/") }
  })
}

test "a folder isn't said to have no files if they couldn't be read" with scenarios {
  with_files("1/diary=1 2/Clients/Zola/drafts/nana=nana", () => {
    place: Path = each("d/2", "d/2/Clients", "d/2/Clients/Zola", "d/2/Clients/Zola/drafts")
    deny_access(place)
    expect run_command("d --only Clients/Zola")
      == CommandResult { ..run_command("d"), exit_code: 1, stdout: no_copies("Clients/Zola/") }
  })
}

test "what couldn't be read elsewhere is listed, whether or not the folder is refused"
    with scenarios {
  with_pages(clients, () => {
    deny_access("d/1/Clients/Woolf")
    denied = `unshared: "d/1/Clients/Woolf": access is denied` + "\n"
    result = run_command("d --only Clients/Eliot")
    expect result.exit_code == 1 and result.stderr.starts_with(denied)
    expect run_command("d --only Clients/Woolf-estate") == CommandResult {
      exit_code: 2,
      stderr: denied + "unshared: no snapshot has a file in Clients/Woolf-estate/\n",
    }
  })
}

test "a nightly cause is said to be the whole drive's in a folder that it struck once"
    with scenarios {
  with_files(
    filing([1; 6], is_last_filed: false).replace("Filed/letter-3", "Filed/Zola/letter-3"),
    () => {
      report = run_command("d --only Filed/Zola").stdout
      expect titles(report) == ["1. NIGHTLY on the whole drive: Renamed folders or files"]
      expect report.contains("   cost   512 B in 1 copy\n   when   n4\n")
    },
  )
}

test "a nightly cause is said to be the whole drive's in a folder that it struck twice"
    with scenarios {
  var files = rewritten("Inbox/diary", numbered(5)) + filing([1, 1, 1, 1])
  for at, client in ["Woolf", "Eliot", "Eliot", "Woolf"] {
    files = files.replace("Filed/letter-{at + 1}", "Filed/{client}/letter-{at + 1}")
  }

  with_pages(files, () => {
    expect run_command("d --only Filed/Eliot").stdout == """
      5 snapshots, from n1 to n5, in Filed/Eliot/ only

      8.2 kB  2 copies  needless
      8.2 kB  2 copies  in all

      1. NIGHTLY on the whole drive: Renamed folders or files
         cost   8.2 kB in 2 copies, about 4.1 kB each night it strikes
         when   2 of 5 nights, from n3 to n4
         what   Inbox/letter-2 became Filed/Eliot/letter-2 (4.1 kB)
                Inbox/letter-3 became Filed/Eliot/letter-3 (4.1 kB)
         where  Filed/Eliot/

      """
  })
}

test "the unexplained group is nightly only if it grew nightly in the folder" with scenarios {
  with_files("1/a=a 1/b=b 1/c=c 2/diary=2 3/Sent/x=a 4/Sent/y=b 5/Sent/Zola/z=c", () => {
    expect titles(run_command("d --only Sent").stdout) == ["1. UNEXPLAINED, NIGHTLY"]
    expect titles(run_command("d --only Sent/Zola").stdout) == ["1. UNEXPLAINED"]
  })
}

test "the unexplained group is on and off in a folder just if that folder's copies are"
    with scenarios {
  with_files("", () => {
    back_up("Books", "emma", 12, afresh: [2, 7, 12])
    for name in ["a", "b"] { back_up("Letters", name, 12, afresh: [7, 12]) }
    back_up("Plays", "vera", 12, afresh: [4, 9])
    expect titles(run_command("d").stdout) == ["1. UNEXPLAINED"]
    expect titles(run_command("d --only Books").stdout) == ["1. UNEXPLAINED, ON AND OFF"]

    for name in ["romola", "nana"] { back_up("Books", name, 12, afresh: [2, 7, 12]) }
    expect titles(run_command("d").stdout) == ["1. UNEXPLAINED, ON AND OFF"]
    expect titles(run_command("d --only Letters").stdout) == ["1. UNEXPLAINED"]
  })
}

const drawn_paths = ["a/f", "a/g", "a/b/f", "ab/f", "b/a/f", "f"]

data Drawn { is_revised: Bool, is_touched: Bool }
type Drive = List<[Drawn?; 6]> where 2 <= it.size <= 5

// Returns each line that lists a copy, with its block's title. The unexplained group's mark is left
// out, as that goes by the folder. So is "on the whole drive", once it's checked against "when".
fn copies_listed(report: Str) -> List<(Text, Text)> {
  var listed = List<(Text, Text)>()
  for block in report.split_text("\n\n") {
    rows = block.lines()
    marked = rows[0].cut_text(". ").1 else rows[0]
    if marked.starts_with("NIGHTLY") or marked.starts_with("ON AND OFF") {
      is_seldom = not rows[2].contains(" nights, ") or rows[2].starts_with("   when   2 of ")
      expect marked.contains(" on the whole drive: ") == is_seldom
    }

    title =
      marked.replace(" on the whole drive", "").trim_suffix(", NIGHTLY").trim_suffix(", ON AND OFF")
    for row in rows {
      if row.starts_with("   copy") { listed.push((title, row)) }
    }
  }

  listed.sorted()
}

test "a folder's report has just the whole report's copies that are in it, under the same titles" (
  drive: Drive,
) with scenarios {
  with_files("", () => {
    var written = List<Text>()
    for night, files in drive {
      top: Path = "d/{night}"
      make_folder(top)
      for at, drawn in files {
        file = drawn else continue
        path = top.inside(drawn_paths[at]) else panic("it's a plain path")
        store(path, if file.is_touched { night * 60 } else { 0 }, "{at % 3} {file.is_revised}")
        written.push(drawn_paths[at])
      }
    }

    whole = run_command("d --copies")
    (first_line, some(rest)) = whole.stdout.cut('\n') else panic("a report has lines")
    expect run_command("d --copies --only .")
      == CommandResult { stdout: "{first_line}, in ./ only\n{rest}" }
    for folder in ["a/", "a/b/", "b/"] {
      result = run_command("d --copies --only {folder}")
      count = written.count(path => path.starts_with(folder))
      if count == 0 {
        expect result == refusal("no snapshot has a file in {folder}")
        continue
      }

      expect result.exit_code == 0
      expect result.stdout.contains("  {count.with_noun("copy", "copies")}  in all\n")
      expect copies_listed(result.stdout) == copies_listed(whole.stdout)
        .filter(((_, row)) => { row.cut('/').1?.starts_with(folder) == true })
    }
  })
}
