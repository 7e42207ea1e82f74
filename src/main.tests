// These tests run the real main on a simulated machine.
import server/scenarios { CommandResult, run_command, start_command }
import ./command/drives {
  back_up, deny_access, filing, link, make_folder, make_symlink, numbered, refusal, rewritten,
  store, titles, with_drive, with_files, with_pages,
}

test "a whole report" with scenarios {
  with_drive(() => {
    expect run_command("drive --copies") == CommandResult {
      stdout: """
        2 snapshots, from 9 to 10

         512 B    1 copy  first copies of their contents
         512 B    1 copy  needless
        1.0 kB  2 copies  in all

        1. ONE-TIME: Shifted times, as by a time zone or summer time
           cost   512 B in 1 copy
           when   10 (the latest)
           what   60 minutes later
           where  ./
           copy   512 10/novel

        There are too few snapshots to tell whether a cause recurs.

        """,
    }
  })
}

test "it takes four snapshots to tell whether a cause recurs" with scenarios {
  with_drive(() => {
    store("drive/11/novel", 7200)
    expect run_command("drive").stdout.contains("too few snapshots")
    store("drive/12/novel", 10_800)
    report = run_command("drive").stdout
    expect report.contains("1. NIGHTLY: Shifted times") and not report.contains("too few")
  })
}

test "no survey to make" with scenarios {
  with_drive(() => {
    expect run_command(each("x", "drive/9 x")) == refusal(`"x": no such file or folder`)
    expect run_command("drive/9 drive/9/novel") == refusal(`"drive/9/novel": it isn't a folder`)
    expect run_command("drive/9") == refusal("found 0 snapshots, and a survey needs two")
    expect run_command("drive/9 drive/9") == refusal("found 1 snapshot, and a survey needs two")
    expect run_command("").exit_code == 2
    expect run_command("--help").stdout.contains("usage")
  })
}

test "a reader that goes away ends the tool with 141" with scenarios {
  with_drive(() => {
    process = start_command("drive")
    process.close_output()
    expect process.wait_for_exit(1m) == 141
  })
}

test "moving everything into a new folder is one event" with scenarios {
  paths = "Austen/emma Austen/persuasion Austen/sanditon Eliot/middlemarch Eliot/romola todo"
  with_files(
    paths.words().map(path => "n1/{path}={path} n2/Documents/{path}={path}").join(" "),
    () => {
      expect run_command("d").stdout.ends_with("""
        in all

        1. ONE-TIME: Renamed folder
           cost   3.1 kB in 6 copies
           when   n2 (the latest)
           what   ./ became Documents/
           where  Documents/Austen/ (1.5 kB)
                  Documents/Eliot/ (1.0 kB)
                  Documents/ (512 B)

        There are too few snapshots to tell whether a cause recurs.

        """)
    },
  )
}

test "a rename whose files arrive over three nights is one event, with no nightly rate"
    with scenarios {
  files = "n1/Clients/a=a1 n1/Clients/b=b1 n1/Clients/c=c1 n2/Authors/a=a1 n3/Authors/a=a2 "
    + "n3/Authors/b=b1 n4/Authors/a=a3 n4/Authors/b=b2 n4/Authors/c=c1"
  with_files(files, () => {
    expect run_command("d").stdout.ends_with("""
      in all

      1. ONE-TIME: Renamed folder
         cost   1.5 kB in 3 copies
         when   3 of 4 nights, from n2 to n4 (the latest)
         what   Clients/ became Authors/
         where  Authors/

      """)
  })
}

test "the space that real changes take again is shown after the events" with scenarios {
  files = "n1/Books/emma=all-of-Emma n1/Books/romola=all-of-Romola n2/Books/emma=all "
    + "n2/Books/romola= n2/Inbox/letter=Sir n3/Books/emma=all-of-Emma "
    + "n3/Books/romola=all-of-Romola n3/Filed/letter=Sir"
  with_files(files, () => {
    expect run_command("d --copies").stdout.ends_with("""
         what   Inbox/ became Filed/
         where  Filed/
         copy   512 n3/Filed/letter

      NOT CHARGED: Real changes, to contents that were already stored
         cost   1.0 kB in 2 copies
         when   n3 (the latest)
         where  Books/
         copy   512 n3/Books/emma
         copy   512 n3/Books/romola

      There are too few snapshots to tell whether a cause recurs.

      """)
  })
}

test "it's shown when nothing is needless too" with scenarios {
  files = "n1/Clients/novel.doc=first n2/Clients/novel.doc=second n3/Submitted/novel.doc=first"
  with_files(files, () => {
    expect run_command("d") == CommandResult {
      stdout: """
        3 snapshots, from n1 to n3

        1.0 kB  2 copies  first copies of their contents
         512 B    1 copy  real changes, to contents that were already stored
        1.5 kB  3 copies  in all

        No needless copies were found.

        NOT CHARGED: Real changes, to contents that were already stored
           cost   512 B in 1 copy
           when   n3 (the latest)
           where  Submitted/

        """,
    }
  })
}

// Two clients' folders are renamed on the night that a third client comes.
const clients = "1/Clients/Eliot/drafts/romola.doc=romola 2/Clients/Eliot/sent/romola.doc=romola "
  + "1/Clients/Woolf/old/waves.doc=waves 2/Clients/Woolf/new/waves.doc=waves "
  + "1/Clients/Woolf/old/years.doc=years 2/Clients/Woolf/new/years.doc=years "
  + "2/Clients/Zola/nana.doc=nana 1/diary.txt=monday 2/diary.txt=tuesday"

test "a report on one folder numbers its events from 1" with scenarios {
  with_pages(clients, () => {
    expect run_command("d --only Clients/Eliot") == CommandResult {
      stdout: """
        2 snapshots, from 1 to 2, in Clients/Eliot/ only

        4.1 kB    1 copy  first copies of their contents
        4.1 kB    1 copy  needless
        8.2 kB  2 copies  in all

        1. ONE-TIME: Renamed folder
           cost   4.1 kB in 1 copy
           when   2 (the latest)
           what   Clients/Eliot/drafts/ became Clients/Eliot/sent/
           where  Clients/Eliot/sent/

        There are too few snapshots to tell whether a cause recurs.

        """,
    }
  })
}

test "it lists that folder's copies, and not those of a longer name" with scenarios {
  files = "1/Clients/Eliot/romola.doc=first 2/Clients/Eliot/romola.doc=second "
    + "3/Clients/Eliot/romola.doc=first 3/Clients/Eliot/letters/offer.txt=offer "
    + "3/Clients/Eliot/letters/spare.txt=offer 1/Clients/Eliot-estate/will.doc=will "
    + "2/Clients/Eliot-estate/will.doc=codicil 3/Clients/Eliot-estate/will.doc=will "
    + "2/Clients/Eliot-estate/deed.doc=deed 2/Clients/Eliot-estate/deed2.doc=deed"
  with_pages(files, () => {
    expect run_command("d --copies --only Clients/Eliot/") == CommandResult {
      stdout: """
        3 snapshots, from 1 to 3, in Clients/Eliot/ only

        12.3 kB  3 copies  first copies of their contents
         4.1 kB    1 copy  real changes, to contents that were already stored
         4.1 kB    1 copy  needless
        20.5 kB  5 copies  in all

        1. UNEXPLAINED
           cost   4.1 kB in 1 copy
           when   3 (the latest)
           what   a new name for contents that were already stored
           where  Clients/Eliot/letters/
           copy   4096 3/Clients/Eliot/letters/spare.txt

        NOT CHARGED: Real changes, to contents that were already stored
           cost   4.1 kB in 1 copy
           when   3 (the latest)
           where  Clients/Eliot/
           copy   4096 3/Clients/Eliot/romola.doc

        There are too few snapshots to tell whether a cause recurs.

        """,
    }
  })
}

test "the folder needn't be in every snapshot that's named" with scenarios {
  with_pages(clients, () => {
    expect run_command("d/2 d/1 --reverse --only Clients/Zola") == CommandResult {
      stdout: """
        2 snapshots, from d/1 to d/2, in Clients/Zola/ only

        4.1 kB  1 copy  first copies of their contents
        4.1 kB  1 copy  in all

        No needless copies were found.

        """,
    }
  })
}

test "a report on one folder works with tier names" with scenarios {
  var files = "weekly.0/Office/Inbox/letter-0=0"
  for n in 1..=3 {
    office = "daily.{3 - n}/Office"
    files += " {office}/Inbox/letter-{n}={n} {office}/Filed/letter-{n - 1}={n - 1}"
  }

  for n in 0..5 { files += " daily.1/Photos/fair-{n}.jpg=photo" }
  with_pages(files, () => {
    expect run_command("d --only Office") == CommandResult {
      stdout: """
        4 snapshots, from weekly.0 to daily.0, in Office/ only

        16.4 kB  4 copies  first copies of their contents
        12.3 kB  3 copies  needless
        28.7 kB  7 copies  in all

        1. NIGHTLY: Renamed folders or files
           cost   12.3 kB in 3 copies, about 4.1 kB each night it strikes
           when   3 of 4 nights, from daily.2 to daily.0 (the latest)
           what   Office/Inbox/letter-0 became Office/Filed/letter-0 (4.1 kB)
                  Office/Inbox/letter-1 became Office/Filed/letter-1 (4.1 kB)
                  Office/Inbox/letter-2 became Office/Filed/letter-2 (4.1 kB)
           where  Office/Filed/

        """,
    }
  })
}

test "a report on the top has every copy" with scenarios {
  with_pages(clients, () => {
    expect run_command("d --only .") == CommandResult {
      stdout: """
        2 snapshots, from 1 to 2, in ./ only

        24.6 kB  6 copies  first copies of their contents
        12.3 kB  3 copies  needless
        36.9 kB  9 copies  in all

        1. ONE-TIME: Renamed folder
           cost   8.2 kB in 2 copies
           when   2 (the latest)
           what   Clients/Woolf/old/ became Clients/Woolf/new/
           where  Clients/Woolf/new/

        2. ONE-TIME: Renamed folder
           cost   4.1 kB in 1 copy
           when   2 (the latest)
           what   Clients/Eliot/drafts/ became Clients/Eliot/sent/
           where  Clients/Eliot/sent/

        There are too few snapshots to tell whether a cause recurs.

        """,
    }
  })
}

test "a folder that's empty, begins with a slash or goes up is refused" with scenarios {
  with_pages(clients, () => {
    result = run_command("d --only={each("", "/Clients", "Clients/Eliot/../Woolf")}")
    expect result.exit_code == 2 and result.stdout == "" and result.stderr.contains("--only")
  })
}

test "there's no outlook for one folder, even the top" with scenarios {
  with_pages(clients, () => {
    result = run_command("d --only {each("Clients", ".")} --outlook --free 1GB")
    expect result.exit_code == 2 and result.stdout == "" and result.stderr.contains("--outlook")
    expect run_command("--help").stdout.contains("--only FOLDER")
  })
}

test "a folder that has no file in any snapshot is refused" with scenarios {
  with_pages(clients, () => {
    make_folder("d/2/Bare/inner")
    make_symlink("../diary.txt", "d/2/Bare/link")
    folder = each("diary.txt", "Clients/Eli", "Clients/*", "clients", "Eliot", "2/Clients", "Bare")
    expect run_command("d --only {folder}") == refusal("no snapshot has a file in {folder}/")
  })
}

test "a folder that only the oldest snapshot has isn't refused, nor one of empty files"
    with scenarios {
  with_files("1/Gone/a/f=1 2/Blank/f 3/diary=3", () => {
    (folder, row) = each(("Gone", "first copies"), ("Blank", "empty files"))
    result = run_command("d --only {folder}")
    expect result.exit_code == 0 and result.stdout.contains("1 copy  {row}")
  })
}

fn no_copies(folder: Str) -> Text {
  "2 snapshots, from 1 to 2, in {folder} only\n\n0 B  0 copies  in all\n\n"
    + "No needless copies were found.\n"
}

test "the top isn't refused, even if it has no files" with scenarios {
  with_files("", () => {
    for night in 1..=2 { make_folder("d/{night}") }
    expect run_command("d --only .") == CommandResult { stdout: no_copies("./") }
  })
}

test "a folder whose files are links to copies that were stored elsewhere costs nothing"
    with scenarios {
  with_files("1/Inbox/letter=Sir", () => {
    link("d/1/Inbox/letter", "d/2/Filed", "letter")
    expect run_command("d --only Filed") == CommandResult { stdout: no_copies("Filed/") }
  })
}

test "a folder isn't said to have no files if they couldn't be read" with scenarios {
  with_files("1/diary=1 2/Clients/Zola/drafts/nana=nana", () => {
    place: Path = each("d/2", "d/2/Clients", "d/2/Clients/Zola", "d/2/Clients/Zola/drafts")
    deny_access(place)
    expect run_command("d --only Clients/Zola")
      == CommandResult { ..run_command("d"), exit_code: 1, stdout: no_copies("Clients/Zola/") }
  })
}

test "what couldn't be read elsewhere is listed, whether or not the folder is refused"
    with scenarios {
  with_pages(clients, () => {
    deny_access("d/1/Clients/Woolf")
    denied = `unshared: "d/1/Clients/Woolf": access is denied` + "\n"
    result = run_command("d --only Clients/Eliot")
    expect result.exit_code == 1 and result.stderr.starts_with(denied)
    expect run_command("d --only Clients/Woolf-estate") == CommandResult {
      exit_code: 2,
      stderr: denied + "unshared: no snapshot has a file in Clients/Woolf-estate/\n",
    }
  })
}

test "a copy in the folder is judged against the whole drive" with scenarios {
  files = "1/Inbox/emma=emma 1/Inbox/notes=first 1/Forms/contract=blank 2/Zola/emma=emma "
    + "2/Zola/notes=blank 2/Zola/contract=blank 2/Forms/contract=blank"
  with_pages(files, () => {
    expect run_command("d --copies --only Zola").stdout.ends_with("""
      12.3 kB  3 copies  in all

      1. UNEXPLAINED
         cost   4.1 kB in 1 copy
         when   2 (the latest)
         what   a new name for contents that were already stored
         where  Zola/
         copy   4096 2/Zola/contract

      2. ONE-TIME: Renamed folder
         cost   4.1 kB in 1 copy
         when   2 (the latest)
         what   Inbox/ became Zola/
         where  Zola/
         copy   4096 2/Zola/emma

      NOT CHARGED: Real changes, to contents that were already stored
         cost   4.1 kB in 1 copy
         when   2 (the latest)
         where  Zola/
         copy   4096 2/Zola/notes

      There are too few snapshots to tell whether a cause recurs.

      """)
  })
}

test "a nightly cause is said to be the whole drive's in a folder that it struck once"
    with scenarios {
  with_files(
    filing([1; 6], is_last_filed: false).replace("Filed/letter-3", "Filed/Zola/letter-3"),
    () => {
      report = run_command("d --only Filed/Zola").stdout
      expect titles(report) == ["1. NIGHTLY on the whole drive: Renamed folders or files"]
      expect report.contains("   cost   512 B in 1 copy\n   when   n4\n")
    },
  )
}

test "so it is in a folder that it struck twice" with scenarios {
  var files = rewritten("Inbox/diary", numbered(5)) + filing([1, 1, 1, 1])
  for at, client in ["Woolf", "Eliot", "Eliot", "Woolf"] {
    files = files.replace("Filed/letter-{at + 1}", "Filed/{client}/letter-{at + 1}")
  }

  with_pages(files, () => {
    expect run_command("d --only Filed/Eliot").stdout == """
      5 snapshots, from n1 to n5, in Filed/Eliot/ only

      8.2 kB  2 copies  needless
      8.2 kB  2 copies  in all

      1. NIGHTLY on the whole drive: Renamed folders or files
         cost   8.2 kB in 2 copies, about 4.1 kB each night it strikes
         when   2 of 5 nights, from n3 to n4
         what   Inbox/letter-2 became Filed/Eliot/letter-2 (4.1 kB)
                Inbox/letter-3 became Filed/Eliot/letter-3 (4.1 kB)
         where  Filed/Eliot/

      """
  })
}

test "the unexplained group is nightly only if it grew nightly in the folder" with scenarios {
  with_files("1/a=a 1/b=b 1/c=c 2/diary=2 3/Sent/x=a 4/Sent/y=b 5/Sent/Zola/z=c", () => {
    expect titles(run_command("d --only Sent").stdout) == ["1. UNEXPLAINED, NIGHTLY"]
    expect titles(run_command("d --only Sent/Zola").stdout) == ["1. UNEXPLAINED"]
  })
}

const drawn_paths = ["a/f", "a/g", "a/b/f", "ab/f", "b/a/f", "f"]

data Drawn { is_revised: Bool, is_touched: Bool }
type Drive = List<[Drawn?; 6]> where 2 <= it.size <= 5

// Returns each line that lists a copy, with its block's title. The unexplained group's mark is left
// out, as that goes by the folder. So is "on the whole drive", once it's checked against "when".
fn copies_listed(report: Str) -> List<(Text, Text)> {
  var listed = List<(Text, Text)>()
  for block in report.split_text("\n\n") {
    rows = block.lines()
    marked = rows[0].cut_text(". ").1 else rows[0]
    if marked.starts_with("NIGHTLY") or marked.starts_with("ON AND OFF") {
      is_seldom = not rows[2].contains(" nights, ") or rows[2].starts_with("   when   2 of ")
      expect marked.contains(" on the whole drive: ") == is_seldom
    }

    title =
      marked.replace(" on the whole drive", "").trim_suffix(", NIGHTLY").trim_suffix(", ON AND OFF")
    for row in rows {
      if row.starts_with("   copy") { listed.push((title, row)) }
    }
  }

  listed.sorted()
}

test "a folder's report has just the whole report's copies that are in it, under the same titles" (
  drive: Drive,
) with scenarios {
  with_files("", () => {
    var written = List<Text>()
    for night, files in drive {
      top: Path = "d/{night}"
      make_folder(top)
      for at, drawn in files {
        file = drawn else continue
        path = top.inside(drawn_paths[at]) else panic("it's a plain path")
        store(path, if file.is_touched { night * 60 } else { 0 }, "{at % 3} {file.is_revised}")
        written.push(drawn_paths[at])
      }
    }

    whole = run_command("d --copies")
    (first_line, some(rest)) = whole.stdout.cut('\n') else panic("a report has lines")
    expect run_command("d --copies --only .")
      == CommandResult { stdout: "{first_line}, in ./ only\n{rest}" }
    for folder in ["a/", "a/b/", "b/"] {
      result = run_command("d --copies --only {folder}")
      count = written.count(path => path.starts_with(folder))
      if count == 0 {
        expect result == refusal("no snapshot has a file in {folder}")
        continue
      }

      expect result.exit_code == 0
      expect result.stdout.contains("  {count.with_noun("copy", "copies")}  in all\n")
      expect copies_listed(result.stdout) == copies_listed(whole.stdout)
        .filter(((_, row)) => { row.cut('/').1?.starts_with(folder) == true })
    }
  })
}

test "the unexplained group is on and off in a folder just if that folder's copies are"
    with scenarios {
  with_files("", () => {
    back_up("Books", "emma", 12, afresh: [2, 7, 12])
    for name in ["a", "b"] { back_up("Letters", name, 12, afresh: [7, 12]) }
    back_up("Plays", "vera", 12, afresh: [4, 9])
    expect titles(run_command("d").stdout) == ["1. UNEXPLAINED"]
    expect titles(run_command("d --only Books").stdout) == ["1. UNEXPLAINED, ON AND OFF"]

    for name in ["romola", "nana"] { back_up("Books", name, 12, afresh: [2, 7, 12]) }
    expect titles(run_command("d").stdout) == ["1. UNEXPLAINED, ON AND OFF"]
    expect titles(run_command("d --only Letters").stdout) == ["1. UNEXPLAINED"]
  })
}

test "a nightly cause that gets ten times worse is still one event" with scenarios {
  files = rewritten("Inbox/diary", numbered(8)) + filing([1, 1, 1, 1, 10, 10, 10])
  with_pages(files, () => {
    expect run_command("d --outlook --free 1MB").stdout == """
      8 snapshots, from n1 to n8

      172.0 kB  42 copies  first copies of their contents
      139.3 kB  34 copies  needless
      311.3 kB  76 copies  in all

      1. NIGHTLY: Renamed folders or files
         cost   139.3 kB in 34 copies, about 19.9 kB each night it strikes
         when   7 of 8 nights, from n2 to n8 (the latest)
         what   Inbox/letter-1 became Filed/letter-1 (4.1 kB)
                Inbox/letter-2 became Filed/letter-2 (4.1 kB)
                Inbox/letter-3 became Filed/letter-3 (4.1 kB)
                and 31 more (127.0 kB)
         where  Filed/

      OUTLOOK: 7 nights, from n2 to n8
         stored 303.1 kB in 74 copies
         pace   43.3 kB a night
         free   1.0 MB
         room   23 nights, or 42 nights if the waste stops

      NOT WASTE: New and changed files
         cost   163.8 kB in 40 copies, 23.4 kB a night
         where  Inbox/

      STILL AT WORK: Event 1
         cost   139.3 kB in 34 copies, 19.9 kB a night
         where  Filed/
         fix    file things before their first backup, or leave out the folder that they wait in

      """
  })
}

// A dated folder comes on each night from the first, and goes to the next of these on the next.
fn dated_folders(parents: [Str]) -> Text {
  var files = ""
  for at, parent in parents {
    scan = "day-{at + 1}/scan-{at + 1}={at}"
    files += "n{at + 1}/Inbox/{scan} n{at + 2}/{parent}/{scan} "
  }

  files
}

test "filing a dated folder every night is nightly, and another rename isn't part of it"
    with scenarios {
  renamed = "n2/Clients/Austen/emma=emma n3/Clients/Austen-estate/emma=emma"
  files = rewritten("Inbox/diary", numbered(5))
    + dated_folders(["Filed", "Filed", "Filed", "Filed"])
    + renamed
  with_pages(files, () => {
    expect run_command("d --outlook --free 1MB").stdout == """
      5 snapshots, from n1 to n5

      41.0 kB  10 copies  first copies of their contents
      20.5 kB   5 copies  needless
      61.4 kB  15 copies  in all

      1. NIGHTLY: Renamed folders or files
         cost   16.4 kB in 4 copies, about 4.1 kB each night it strikes
         when   4 of 5 nights, from n2 to n5 (the latest)
         what   Inbox/day-1/ became Filed/day-1/ (4.1 kB)
                Inbox/day-2/ became Filed/day-2/ (4.1 kB)
                Inbox/day-3/ became Filed/day-3/ (4.1 kB)
                and 1 more (4.1 kB)
         where  Filed/day-1/ (4.1 kB)
                Filed/day-2/ (4.1 kB)
                Filed/day-3/ (4.1 kB)
                and 1 more (4.1 kB)

      2. ONE-TIME: Renamed folder
         cost   4.1 kB in 1 copy
         when   n3
         what   Clients/Austen/ became Clients/Austen-estate/
         where  Clients/Austen-estate/

      OUTLOOK: 4 nights, from n2 to n5
         stored 53.2 kB in 13 copies
         pace   12.3 kB a night
         free   1.0 MB
         room   81 nights, or 122 nights if the waste stops

      NOT WASTE: New and changed files
         cost   32.8 kB in 8 copies, 8.2 kB a night
         where  Inbox/diary (16.4 kB)
                rest of Inbox/ (12.3 kB)
                rest of ./ (4.1 kB)

      STILL AT WORK: Event 1
         cost   16.4 kB in 4 copies, 4.1 kB a night
         where  Filed/day-1/scan-1 (4.1 kB)
                Filed/day-2/scan-2 (4.1 kB)
                Filed/day-3/scan-3 (4.1 kB)
                Filed/day-4/scan-4 (4.1 kB)
         fix    file things before their first backup, or leave out the folder that they wait in

      SET ASIDE: Not expected again
         cost   4.1 kB in 1 copy
         where  Clients/Austen-estate/emma

      """
  })
}

test "folders that go to different parents aren't one mishap" with scenarios {
  files = rewritten("Inbox/diary", numbered(4)) + dated_folders(["Filed", "Filed", "Archive"])
  with_pages(files, () => {
    expect run_command("d").stdout == """
      4 snapshots, from n1 to n4

      28.7 kB   7 copies  first copies of their contents
      12.3 kB   3 copies  needless
      41.0 kB  10 copies  in all

      1. ONE-TIME: Renamed folder
         cost   4.1 kB in 1 copy
         when   n2
         what   Inbox/day-1/ became Filed/day-1/
         where  Filed/day-1/

      2. ONE-TIME: Renamed folder
         cost   4.1 kB in 1 copy
         when   n3
         what   Inbox/day-2/ became Filed/day-2/
         where  Filed/day-2/

      3. ONE-TIME: Renamed folder
         cost   4.1 kB in 1 copy
         when   n4 (the latest)
         what   Inbox/day-3/ became Archive/day-3/
         where  Archive/day-3/

      """
  })
}

// Like `filing`, but the second night's first letter takes two pages.
fn filing_with_long_letter(counts: [Size]) -> Text {
  filing(counts).replace("=letter-2a", "={"x".repeat(8192)}")
}

test "a night that costs a nightly cause ten times its third costliest is an accident"
    with scenarios {
  files = rewritten("Inbox/diary", numbered(5)) + filing_with_long_letter([1, 9, 1, 1])
  with_pages(files, () => {
    expect run_command("d").stdout == """
      5 snapshots, from n1 to n5

       73.7 kB  17 copies  first copies of their contents
       53.2 kB  12 copies  needless
      127.0 kB  29 copies  in all

      1. ONE-TIME: Renamed or moved files
         cost   41.0 kB in 9 copies
         when   n3
         what   Inbox/letter-2a became Filed/letter-2a (8.2 kB)
                Inbox/letter-2b became Filed/letter-2b (4.1 kB)
                Inbox/letter-2c became Filed/letter-2c (4.1 kB)
                and 6 more (24.6 kB)
         where  Filed/

      2. NIGHTLY: Renamed folders or files
         cost   12.3 kB in 3 copies, about 4.1 kB each night it strikes
         when   3 of 5 nights, from n2 to n5 (the latest)
         what   Inbox/letter-1 became Filed/letter-1 (4.1 kB)
                Inbox/letter-3 became Filed/letter-3 (4.1 kB)
                Inbox/letter-4 became Filed/letter-4 (4.1 kB)
         where  Filed/

      """
  })
}

test "the event stays whole if that would leave it two nights" with scenarios {
  files = rewritten("Inbox/diary", numbered(4)) + filing_with_long_letter([1, 9, 1])
  with_pages(files, () => {
    expect run_command("d").stdout == """
      4 snapshots, from n1 to n4

       65.5 kB  15 copies  first copies of their contents
       49.2 kB  11 copies  needless
      114.7 kB  26 copies  in all

      1. NIGHTLY: Renamed folders or files
         cost   49.2 kB in 11 copies, about 16.4 kB each night it strikes
         when   3 of 4 nights, from n2 to n4 (the latest)
         what   Inbox/letter-2a became Filed/letter-2a (8.2 kB)
                Inbox/letter-1 became Filed/letter-1 (4.1 kB)
                Inbox/letter-2b became Filed/letter-2b (4.1 kB)
                and 8 more (32.8 kB)
         where  Filed/

      """
  })
}
