// Runs the command with --outlook.
import unix { FileInfo }
import server/scenarios { CommandResult, main_host, run_command, write_file }
import ./drives {
  back_up, deny_access, filing, link, numbered, refusal, rewritten, store, titles, with_files,
  with_pages,
}

// Returns what --outlook adds, and checks that the report before it is the same as without it.
fn outlook_of(arguments: Str, options: Str = "") -> Text {
  (plain, result) = (run_command(arguments), run_command("{arguments} --outlook {options}"))
  expect result.exit_code == plain.exit_code and result.stderr == plain.stderr
  result.stdout.strip_prefix(plain.stdout + "\n") else panic("the report changed")
}

test "an outlook covers seven nights or as many as are asked for, but never the oldest"
    with scenarios {
  with_files(rewritten("diary", "1 2 3 4 5 6 7 8 9 10"), () => {
    (options, nights, stored) = each(
      ("", "7 nights, from 4 to 10", "3.6 kB in 7 copies"),
      ("--nights 1", "1 night, 10", "512 B in 1 copy"),
      ("--nights 8", "8 nights, from 3 to 10", "4.1 kB in 8 copies"),
      ("--nights 10", "9 nights, from 2 to 10", "4.6 kB in 9 copies"),
      ("--nights 9223372036854775807", "9 nights, from 2 to 10", "4.6 kB in 9 copies"),
    )

    expect outlook_of("d", options).starts_with("OUTLOOK: {nights}\n   stored {stored}\n")
  })
}

test "with one family's tier names, an outlook keeps to the closing run" with scenarios {
  with_files(rewritten("diary", "weekly.1 weekly.0 daily.3 daily.2 daily.1 daily.0"), () => {
    write_file("other/diary", "other")
    (arguments, options, nights) = each(
      ("d", "", "3 nights, from daily.2 to daily.0"),
      ("d --reverse", "--nights 5", "3 nights, from daily.2 to daily.0"),
      ("d", "--nights 2", "2 nights, from daily.1 to daily.0"),
      ("d/daily.2 d/daily.1 d/daily.0", "", "2 nights, from d/daily.1 to d/daily.0"),
      ("d/daily.3 d/weekly.0 d/daily.1 d/daily.0", "", "1 night, d/daily.0"),
      ("other d/weekly.0 d/daily.0", "", "2 nights, from d/weekly.0 to d/daily.0"),
    )

    expect outlook_of(arguments, options).lines()[0] == "OUTLOOK: {nights}"
  })
}

test "an outlook on Greek tiers leaves out a rename that began the closing run" with scenarios {
  files = rewritten("diary", "gamma.0 beta.0 alpha.2 alpha.1 alpha.0")
    + "beta.0/Clients/emma=emma alpha.2/Authors/emma=emma"
  with_pages(files, () => {
    expect run_command("d --outlook --free 1MB") == CommandResult {
      stdout: """
        5 snapshots, from gamma.0 to alpha.0

        24.6 kB  6 copies  first copies of their contents
         4.1 kB    1 copy  needless
        28.7 kB  7 copies  in all

        1. ONE-TIME: Renamed folder
           cost   4.1 kB in 1 copy
           when   alpha.2
           what   Clients/ became Authors/
           where  Authors/

        OUTLOOK: 2 nights, from alpha.1 to alpha.0
           stored 8.2 kB in 2 copies
           pace   4.1 kB a night
           free   1.0 MB
           room   244 nights

        NOT WASTE: New and changed files
           cost   8.2 kB in 2 copies, 4.1 kB a night
           where  diary

        """,
    }
  })
}

test "there's no report if the latest snapshot is alone in its tier" with scenarios {
  with_files(rewritten("diary", "weekly.1 weekly.0 daily.0"), () => {
    expect run_command("d --outlook")
      == refusal("an outlook needs the snapshot before daily.0 to be of the same tier")
  })
}

test "the outlook's options need --outlook" with scenarios {
  with_files(rewritten("diary", "n1 n2"), () => {
    result = run_command(each("d --nights 3", "d --free 1MB"))
    expect result.exit_code == 2 and result.stdout == "" and result.stderr.contains("--outlook")
  })
}

test "a bad number of nights or a bad size is refused" with scenarios {
  with_files(rewritten("diary", "n1 n2"), () => {
    (option, value) =
      each(("--nights", "0"), (each("--nights", "--free"), each("-1", "1.5", "lots", "")))
    result = run_command("d --outlook {option}={value}")
    expect result.exit_code == 2 and result.stdout == "" and result.stderr.contains(option)
  })
}

test "a free space with a fraction is refused, even with a unit" with scenarios {
  with_files(rewritten("diary", "n1 n2"), () => {
    result = run_command("d --outlook --free 1.5GB")
    expect result.exit_code == 2 and result.stdout == "" and result.stderr.contains("--free")
  })
}

test "the free space is the drive's, unless it's given" with scenarios {
  with_files(rewritten("diary", "n1 n2"), () => {
    main_host().edit_disk(disk => { disk.free_bytes = 4_096_000 })
    expect outlook_of("d").contains("\n   free   4.1 MB\n")
    expect outlook_of("d", "--free 2GB").contains("\n   free   2.0 GB\n")
  })
}

test "the latest snapshot's file system is asked, and there's no report if it can't say"
    with scenarios {
  with_files(rewritten("diary", "n1 n2"), () => {
    FileInfo.disk_space.answer_next(:failed(:unsupported))
    expect run_command("d --outlook")
      == refusal("can't tell how much space is free at n2; give it with --free")
    expect "{FileInfo.disk_space.calls[0].args.path}" == "d/n2"
  })
}

test "nights that stored nothing leave no limit" with scenarios {
  with_files("n1/diary=1 n2/empty=", () => {
    expect outlook_of("d", "--free 0") == """
      OUTLOOK: 1 night, n2
         stored 0 B in 0 copies
         pace   0 B a night
         free   0 B
         room   no limit

      """
  })
}

test "the room is rounded down, and is given again for when the waste stops" with scenarios {
  with_files(rewritten("diary", "1 2 3 4"), () => {
    for night in 1..=4 { store("d/{night}/novel", night * 60) }
    (free, room) = each(
      (1023, "0 nights, or 1 night"),
      (1024, "1 night, or 2 nights"),
      (1_024_000, "1,000 nights, or 2,000 nights"),
    )

    expect outlook_of("d", "--free {free}").lines()[4] == "   room   {room} if the waste stops"
  })
}

test "the outlook is printed even if the latest snapshot can't be read" with scenarios {
  with_files(rewritten("diary", "n1 n2 n3"), () => {
    deny_access("d/n3")
    expect run_command("d --outlook").exit_code == 1
    expect outlook_of("d")
      .starts_with("OUTLOOK: 2 nights, from n2 to n3\n   stored 512 B in 1 copy\n")
  })
}

test "an outlook has the new files, a cause that's still at work, and an accident" with scenarios {
  renamed = "n3/Austen/emma=e n3/Austen/persuasion=p n4/Archive/emma=e n4/Archive/persuasion=p"
  files = rewritten("Mail/inbox", numbered(6)) + filing([1; 6], is_last_filed: false) + renamed
  with_pages(files, () => {
    expect outlook_of("d", "--free 1MB") == """
      OUTLOOK: 5 nights, from n2 to n6
         stored 77.8 kB in 19 copies
         pace   13.9 kB a night
         free   1.0 MB
         room   71 nights, or 101 nights if the waste stops

      NOT WASTE: New and changed files
         cost   49.2 kB in 12 copies, 9.8 kB a night
         where  Inbox/ (20.5 kB)
                Mail/inbox (20.5 kB)
                rest of ./ (8.2 kB)

      STILL AT WORK: Event 1
         cost   20.5 kB in 5 copies, 4.1 kB a night
         where  Filed/
         fix    file things before their first backup, or leave out the folder that they wait in

      SET ASIDE: Not expected again
         cost   8.2 kB in 2 copies
         where  Archive/emma (4.1 kB)
                Archive/persuasion (4.1 kB)

      """
  })
}

test "a night of ten times the usual is set aside, and one of nine times isn't" with scenarios {
  var files = rewritten("Mail/inbox", numbered(6))
  for n in 1..=9 { files += "n3/Photos/{n}=photo-{n} " }
  for n in 1..=8 {
    files += "n5/Scans/{if n % 2 == 0 { "a" } else { "b" }}/{n}=scan-{n} "
  }

  with_pages(files, () => {
    expect outlook_of("d", "--free 2GB") == """
      OUTLOOK: 5 nights, from n2 to n6
         stored 90.1 kB in 22 copies
         pace   12.3 kB a night
         free   2.0 GB
         room   162,760 nights

      NOT WASTE: New and changed files
         cost   49.2 kB in 12 copies, 12.3 kB a night
         where  Mail/inbox (16.4 kB)
                Scans/a/ (16.4 kB)
                Scans/b/ (16.4 kB)

      SET ASIDE: Not expected again
         cost   41.0 kB in 10 copies
         where  Photos/ (36.9 kB)
                rest of ./ (4.1 kB)

      """
  })
}

test "an undone edit isn't waste in the outlook, and an empty file isn't there" with scenarios {
  files = "n1/Books/emma=first n2/Books/emma=second n3/Books/emma=first n3/Books/notes "
    + "n4/Books/emma=third n4/Sent/for-editor=third"
  with_pages(files, () => {
    expect outlook_of("d --copies", "--nights 2 --free 4kB") == """
      OUTLOOK: 2 nights, from n3 to n4
         stored 12.3 kB in 3 copies
         pace   4.1 kB a night
         free   4.0 kB
         room   0 nights

      NOT WASTE: New and changed files
         cost   8.2 kB in 2 copies, 4.1 kB a night
         where  Books/emma
         copy   4096 n3/Books/emma
         copy   4096 n4/Books/emma

      SET ASIDE: Not expected again
         cost   4.1 kB in 1 copy
         where  Sent/for-editor
         copy   4096 n4/Sent/for-editor

      """
  })
}

test "the unexplained group is still at work if it's nightly" with scenarios {
  var files = "daily.3/diary=diary"
  for age, form in ["release", "invoice", "contract"] {
    files += " weekly.0/Forms/{form}={form} daily.{age}/Letters/{form}-for-zola={form}"
  }

  with_pages(files, () => {
    expect outlook_of("d", "--free 1TB") == """
      OUTLOOK: 3 nights, from daily.2 to daily.0
         stored 12.3 kB in 3 copies
         pace   4.1 kB a night
         free   1.0 TB
         room   244,140,625 nights, or no limit if the waste stops

      STILL AT WORK: Event 1
         cost   12.3 kB in 3 copies, 4.1 kB a night
         where  Letters/contract-for-zola (4.1 kB)
                Letters/invoice-for-zola (4.1 kB)
                Letters/release-for-zola (4.1 kB)
         fix    look for duplicates, and check that --link-dest names the last snapshot

      """
  })
}

test "a full copy every Monday is still at work" with scenarios {
  with_files("", () => {
    for name in ["emma", "romola"] { back_up("Books", name, 20, afresh: [6, 11, 16]) }
    expect titles(run_command("d").stdout) == ["1. UNEXPLAINED, ON AND OFF"]
    expect outlook_of("d", "--nights 16 --free 1MB") == """
      OUTLOOK: 16 nights, from 5 to 20
         stored 24.6 kB in 6 copies
         pace   1.5 kB a night
         free   1.0 MB
         room   651 nights, or no limit if the waste stops

      STILL AT WORK: Event 1
         cost   24.6 kB in 6 copies, 1.5 kB a night
         where  Books/emma (12.3 kB)
                Books/romola (12.3 kB)
         fix    look for duplicates, and check that --link-dest names the last snapshot

      """
  })
}

test "a file that's moved to and fro is ON AND OFF, and still at work after three quiet nights"
    with scenarios {
  files = rewritten("In/diary", numbered(10))
    + rewritten("Out/diary", numbered(10)).replace("=", "=out-")
    + "n1/In/ledger=L n3/Out/ledger=L n5/In/ledger=L n7/Out/ledger=L"
  with_pages(files, () => {
    expect run_command("d --outlook --nights 9 --free 1MB") == CommandResult {
      stdout: """
        10 snapshots, from n1 to n10

        86.0 kB  21 copies  first copies of their contents
        12.3 kB   3 copies  needless
        98.3 kB  24 copies  in all

        1. ON AND OFF: Renamed or moved files
           cost   12.3 kB in 3 copies, about 4.1 kB each night it strikes
           when   3 of 10 nights, from n3 to n7
           what   In/ledger became Out/ledger (8.2 kB)
                  Out/ledger became In/ledger (4.1 kB)
           where  Out/ (8.2 kB)
                  In/ (4.1 kB)

        OUTLOOK: 9 nights, from n2 to n10
           stored 86.0 kB in 21 copies
           pace   9.6 kB a night
           free   1.0 MB
           room   104 nights, or 122 nights if the waste stops

        NOT WASTE: New and changed files
           cost   73.7 kB in 18 copies, 8.2 kB a night
           where  In/diary (36.9 kB)
                  Out/diary (36.9 kB)

        STILL AT WORK: Event 1
           cost   12.3 kB in 3 copies, 1.4 kB a night
           where  Out/ledger (8.2 kB)
                  In/ledger (4.1 kB)
           fix    file things before their first backup, or leave out the folder that they wait in

        """,
    }
  })
}

test "a cause that has stopped is set aside" with scenarios {
  files = rewritten("Mail/inbox", numbered(9)) + filing([1; 6], is_last_filed: false)
  with_pages(files, () => {
    link("d/n6/Filed/letter-5", "d/n9/Filed", "letter-5")
    expect outlook_of("d", "--free 100000") == """
      OUTLOOK: 7 nights, from n3 to n9
         stored 61.4 kB in 15 copies
         pace   6.4 kB a night
         free   100.0 kB
         room   15 nights

      NOT WASTE: New and changed files
         cost   45.1 kB in 11 copies, 6.4 kB a night
         where  Mail/inbox (28.7 kB)
                Inbox/ (16.4 kB)

      SET ASIDE: Not expected again
         cost   16.4 kB in 4 copies
         where  Filed/letter-2 (4.1 kB)
                Filed/letter-3 (4.1 kB)
                Filed/letter-4 (4.1 kB)
                Filed/letter-5 (4.1 kB)

      STOPPED: Event 1, last on n6

      """
  })
}

test "each event that has stopped gets a line, however long ago that was" with scenarios {
  with_files(rewritten("diary", "1 2 3 4 5 6 7 8 9"), () => {
    for night in 1..=5 { store("d/{night}/novel", night * 60) }
    for night in 2..=4 { write_file("d/{night}/spare-{night}", "1") }
    link("d/4/spare-4", "d/9", "spare-4")
    expect outlook_of("d", "--nights 1").ends_with(
      "\n\nUNSURE: Event 1, last on 5, but most of those files are missing from 9\n"
        + "STOPPED: Event 2, last on 4\n"
    )

    link("d/5/novel", "d/9", "novel")
    expect outlook_of("d", "--nights 1")
      .ends_with("\n\nSTOPPED: Event 1, last on 5\nSTOPPED: Event 2, last on 4\n")
  })
}

test "a cause hasn't stopped if most of the files that it last struck are missing" with scenarios {
  files = rewritten("Mail/inbox", numbered(9)) + filing([1; 6], is_last_filed: false)
  with_pages(files, () => {
    expect outlook_of("d", "--free 100000") == """
      OUTLOOK: 7 nights, from n3 to n9
         stored 61.4 kB in 15 copies
         pace   8.8 kB a night
         free   100.0 kB
         room   11 nights, or 15 nights if the waste stops

      NOT WASTE: New and changed files
         cost   45.1 kB in 11 copies, 6.4 kB a night
         where  Mail/inbox (28.7 kB)
                Inbox/ (16.4 kB)

      STILL AT WORK: Event 1
         cost   16.4 kB in 4 copies, 2.3 kB a night
         where  Filed/letter-2 (4.1 kB)
                Filed/letter-3 (4.1 kB)
                Filed/letter-4 (4.1 kB)
                Filed/letter-5 (4.1 kB)
         fix    file things before their first backup, or leave out the folder that they wait in

      UNSURE: Event 1, last on n6, but most of those files are missing from n9

      """
  })
}

test "an event whose last files are missing is UNSURE, even if none of its nights are covered"
    with scenarios {
  files = rewritten("Inbox/diary", numbered(7)) + filing([1, 1, 3]) + "n7/Filed/letter-3a=reply"
  with_pages(files, () => {
    expect outlook_of("d", "--nights 3 --free 1MB") == """
      OUTLOOK: 3 nights, from n5 to n7
         stored 16.4 kB in 4 copies
         pace   5.5 kB a night
         free   1.0 MB
         room   183 nights

      NOT WASTE: New and changed files
         cost   16.4 kB in 4 copies, 5.5 kB a night
         where  Inbox/diary (12.3 kB)
                Filed/letter-3a (4.1 kB)

      UNSURE: Event 1, last on n4, but most of those files are missing from n7

      """
  })
}

test "an event has stopped if just half of its last files are missing, even if the rest changed"
    with scenarios {
  files = rewritten("Inbox/diary", numbered(7)) + filing([1, 1, 2]) + "n7/Filed/letter-3a=reply"
  with_pages(files, () => {
    expect run_command("d --outlook --free 1MB").stdout == """
      7 snapshots, from n1 to n7

      49.2 kB  12 copies  first copies of their contents
      16.4 kB   4 copies  needless
      65.5 kB  16 copies  in all

      1. NIGHTLY: Renamed folders or files
         cost   16.4 kB in 4 copies, about 5.5 kB each night it strikes
         when   3 of 7 nights, from n2 to n4
         what   Inbox/letter-1 became Filed/letter-1 (4.1 kB)
                Inbox/letter-2 became Filed/letter-2 (4.1 kB)
                Inbox/letter-3a became Filed/letter-3a (4.1 kB)
                and 1 more (4.1 kB)
         where  Filed/

      OUTLOOK: 6 nights, from n2 to n7
         stored 57.3 kB in 14 copies
         pace   6.8 kB a night
         free   1.0 MB
         room   146 nights

      NOT WASTE: New and changed files
         cost   41.0 kB in 10 copies, 6.8 kB a night
         where  Inbox/diary (24.6 kB)
                rest of Inbox/ (12.3 kB)
                rest of ./ (4.1 kB)

      SET ASIDE: Not expected again
         cost   16.4 kB in 4 copies
         where  Filed/letter-1 (4.1 kB)
                Filed/letter-2 (4.1 kB)
                Filed/letter-3a (4.1 kB)
                Filed/letter-3b (4.1 kB)

      STOPPED: Event 1, last on n4

      """
  })
}
