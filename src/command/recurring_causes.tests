// Runs the command on causes that recur, and on accidents beside them.
import server/scenarios { CommandResult, run_command }
import ./drives { filing, numbered, rewritten, store, with_drive, with_pages }

test "it takes four snapshots to tell whether a cause recurs" with scenarios {
  with_drive(() => {
    store("drive/11/novel", 7200)
    expect run_command("drive").stdout.contains("too few snapshots")
    store("drive/12/novel", 10_800)
    report = run_command("drive").stdout
    expect report.contains("1. NIGHTLY: Shifted times") and not report.contains("too few")
  })
}

test "a nightly cause that gets ten times worse is still one event" with scenarios {
  files = rewritten("Inbox/diary", numbered(8)) + filing([1, 1, 1, 1, 10, 10, 10])
  with_pages(files, () => {
    expect run_command("d --outlook --free 1MB").stdout == """
      8 snapshots, from n1 to n8

      172.0 kB  42 copies  first copies of their contents
      139.3 kB  34 copies  needless
      311.3 kB  76 copies  in all

      1. NIGHTLY: Renamed folders or files
         cost   139.3 kB in 34 copies, about 19.9 kB each night it strikes
         when   7 of 8 nights, from n2 to n8 (the latest)
         what   Inbox/letter-1 became Filed/letter-1 (4.1 kB)
                Inbox/letter-2 became Filed/letter-2 (4.1 kB)
                Inbox/letter-3 became Filed/letter-3 (4.1 kB)
                and 31 more (127.0 kB)
         where  Filed/

      OUTLOOK: 7 nights, from n2 to n8
         stored 303.1 kB in 74 copies
         pace   43.3 kB a night
         free   1.0 MB
         room   23 nights, or 42 nights if the waste stops

      NOT WASTE: New and changed files
         cost   163.8 kB in 40 copies, 23.4 kB a night
         where  Inbox/

      STILL AT WORK: Event 1
         cost   139.3 kB in 34 copies, 19.9 kB a night
         where  Filed/
         fix    file things before their first backup, or leave out the folder that they wait in

      """
  })
}

test "a log that's renamed every night is nightly, and one night's other moves aren't"
    with scenarios {
  var files = rewritten("In/diary", numbered(5))
  for night in 1..=5 { files += "n{night}/In/log-{night}=L " }
  for n in 1..=9 { files += "n2/In/scan-{n}=s{n} n3/Scans/scan-{n}=s{n} " }
  with_pages(files, () => {
    expect run_command("d") == CommandResult {
      stdout: """
        5 snapshots, from n1 to n5

         61.4 kB  15 copies  first copies of their contents
         53.2 kB  13 copies  needless
        114.7 kB  28 copies  in all

        1. ONE-TIME: Renamed or moved files
           cost   36.9 kB in 9 copies
           when   n3
           what   In/scan-1 became Scans/scan-1 (4.1 kB)
                  In/scan-2 became Scans/scan-2 (4.1 kB)
                  In/scan-3 became Scans/scan-3 (4.1 kB)
                  and 6 more (24.6 kB)
           where  Scans/

        2. NIGHTLY: Renamed folders or files
           cost   16.4 kB in 4 copies, about 4.1 kB each night it strikes
           when   4 of 5 nights, from n2 to n5 (the latest)
           what   In/log-1 became In/log-2 (4.1 kB)
                  In/log-2 became In/log-3 (4.1 kB)
                  In/log-3 became In/log-4 (4.1 kB)
                  and 1 more (4.1 kB)
           where  In/

        """,
    }
  })
}

// A dated folder comes on each night from the first, and goes to the next of these on the next.
fn dated_folders(parents: [Str]) -> Text {
  var files = ""
  for at, parent in parents {
    scan = "day-{at + 1}/scan-{at + 1}={at}"
    files += "n{at + 1}/Inbox/{scan} n{at + 2}/{parent}/{scan} "
  }

  files
}

test "filing a dated folder every night is nightly, and another rename isn't part of it"
    with scenarios {
  renamed = "n2/Clients/Austen/emma=emma n3/Clients/Austen-estate/emma=emma"
  files = rewritten("Inbox/diary", numbered(5))
    + dated_folders(["Filed", "Filed", "Filed", "Filed"])
    + renamed
  with_pages(files, () => {
    expect run_command("d --outlook --free 1MB").stdout == """
      5 snapshots, from n1 to n5

      41.0 kB  10 copies  first copies of their contents
      20.5 kB   5 copies  needless
      61.4 kB  15 copies  in all

      1. NIGHTLY: Renamed folders or files
         cost   16.4 kB in 4 copies, about 4.1 kB each night it strikes
         when   4 of 5 nights, from n2 to n5 (the latest)
         what   Inbox/day-1/ became Filed/day-1/ (4.1 kB)
                Inbox/day-2/ became Filed/day-2/ (4.1 kB)
                Inbox/day-3/ became Filed/day-3/ (4.1 kB)
                and 1 more (4.1 kB)
         where  Filed/day-1/ (4.1 kB)
                Filed/day-2/ (4.1 kB)
                Filed/day-3/ (4.1 kB)
                and 1 more (4.1 kB)

      2. ONE-TIME: Renamed folder
         cost   4.1 kB in 1 copy
         when   n3
         what   Clients/Austen/ became Clients/Austen-estate/
         where  Clients/Austen-estate/

      OUTLOOK: 4 nights, from n2 to n5
         stored 53.2 kB in 13 copies
         pace   12.3 kB a night
         free   1.0 MB
         room   81 nights, or 122 nights if the waste stops

      NOT WASTE: New and changed files
         cost   32.8 kB in 8 copies, 8.2 kB a night
         where  Inbox/diary (16.4 kB)
                rest of Inbox/ (12.3 kB)
                rest of ./ (4.1 kB)

      STILL AT WORK: Event 1
         cost   16.4 kB in 4 copies, 4.1 kB a night
         where  Filed/day-1/scan-1 (4.1 kB)
                Filed/day-2/scan-2 (4.1 kB)
                Filed/day-3/scan-3 (4.1 kB)
                Filed/day-4/scan-4 (4.1 kB)
         fix    file things before their first backup, or leave out the folder that they wait in

      SET ASIDE: Not expected again
         cost   4.1 kB in 1 copy
         where  Clients/Austen-estate/emma

      """
  })
}

test "folders that go to different parents aren't one mishap" with scenarios {
  files = rewritten("Inbox/diary", numbered(4)) + dated_folders(["Filed", "Filed", "Archive"])
  with_pages(files, () => {
    expect run_command("d").stdout == """
      4 snapshots, from n1 to n4

      28.7 kB   7 copies  first copies of their contents
      12.3 kB   3 copies  needless
      41.0 kB  10 copies  in all

      1. ONE-TIME: Renamed folder
         cost   4.1 kB in 1 copy
         when   n2
         what   Inbox/day-1/ became Filed/day-1/
         where  Filed/day-1/

      2. ONE-TIME: Renamed folder
         cost   4.1 kB in 1 copy
         when   n3
         what   Inbox/day-2/ became Filed/day-2/
         where  Filed/day-2/

      3. ONE-TIME: Renamed folder
         cost   4.1 kB in 1 copy
         when   n4 (the latest)
         what   Inbox/day-3/ became Archive/day-3/
         where  Archive/day-3/

      """
  })
}

// Like `filing`, but the second night's first letter takes two pages.
fn filing_with_long_letter(counts: [Size]) -> Text {
  filing(counts).replace("=letter-2a", "={"x".repeat(8192)}")
}

test "a night that costs a nightly cause ten times its third costliest is an accident"
    with scenarios {
  files = rewritten("Inbox/diary", numbered(5)) + filing_with_long_letter([1, 9, 1, 1])
  with_pages(files, () => {
    expect run_command("d").stdout == """
      5 snapshots, from n1 to n5

       73.7 kB  17 copies  first copies of their contents
       53.2 kB  12 copies  needless
      127.0 kB  29 copies  in all

      1. ONE-TIME: Renamed or moved files
         cost   41.0 kB in 9 copies
         when   n3
         what   Inbox/letter-2a became Filed/letter-2a (8.2 kB)
                Inbox/letter-2b became Filed/letter-2b (4.1 kB)
                Inbox/letter-2c became Filed/letter-2c (4.1 kB)
                and 6 more (24.6 kB)
         where  Filed/

      2. NIGHTLY: Renamed folders or files
         cost   12.3 kB in 3 copies, about 4.1 kB each night it strikes
         when   3 of 5 nights, from n2 to n5 (the latest)
         what   Inbox/letter-1 became Filed/letter-1 (4.1 kB)
                Inbox/letter-3 became Filed/letter-3 (4.1 kB)
                Inbox/letter-4 became Filed/letter-4 (4.1 kB)
         where  Filed/

      """
  })
}

test "a nightly event keeps a costly night if splitting it off would leave two nights"
    with scenarios {
  files = rewritten("Inbox/diary", numbered(4)) + filing_with_long_letter([1, 9, 1])
  with_pages(files, () => {
    expect run_command("d").stdout == """
      4 snapshots, from n1 to n4

       65.5 kB  15 copies  first copies of their contents
       49.2 kB  11 copies  needless
      114.7 kB  26 copies  in all

      1. NIGHTLY: Renamed folders or files
         cost   49.2 kB in 11 copies, about 16.4 kB each night it strikes
         when   3 of 4 nights, from n2 to n4 (the latest)
         what   Inbox/letter-2a became Filed/letter-2a (8.2 kB)
                Inbox/letter-1 became Filed/letter-1 (4.1 kB)
                Inbox/letter-2b became Filed/letter-2b (4.1 kB)
                and 8 more (32.8 kB)
         where  Filed/

      """
  })
}
