// Runs the command on files that were renamed, or that really changed.
import server/scenarios { CommandResult, run_command }
import ./drives { with_files, with_pages }

test "moving everything into a new folder is one event" with scenarios {
  paths = "Austen/emma Austen/persuasion Austen/sanditon Eliot/middlemarch Eliot/romola todo"
  with_files(
    paths.words().map(path => "n1/{path}={path} n2/Documents/{path}={path}").join(" "),
    () => {
      expect run_command("d").stdout.ends_with("""
        in all

        1. ONE-TIME: Renamed folder
           cost   3.1 kB in 6 copies
           when   n2 (the latest)
           what   ./ became Documents/
           where  Documents/Austen/ (1.5 kB)
                  Documents/Eliot/ (1.0 kB)
                  Documents/ (512 B)

        There are too few snapshots to tell whether a cause recurs.

        """)
    },
  )
}

test "a rename whose files arrive over three nights is one event, with no nightly rate"
    with scenarios {
  files = "n1/Clients/a=a1 n1/Clients/b=b1 n1/Clients/c=c1 n2/Authors/a=a1 n3/Authors/a=a2 "
    + "n3/Authors/b=b1 n4/Authors/a=a3 n4/Authors/b=b2 n4/Authors/c=c1"
  with_files(files, () => {
    expect run_command("d").stdout.ends_with("""
      in all

      1. ONE-TIME: Renamed folder
         cost   1.5 kB in 3 copies
         when   3 of 4 nights, from n2 to n4 (the latest)
         what   Clients/ became Authors/
         where  Authors/

      """)
  })
}

test "two files that swap contents as their folder is renamed are real changes" with scenarios {
  files = "n1/Clients/emma=E n1/Clients/persuasion=P n1/Clients/sanditon=S "
    + "n2/Authors/emma=P n2/Authors/persuasion=E n2/Authors/sanditon=S"
  with_pages(files, () => {
    expect run_command("d --copies") == CommandResult {
      stdout: """
        2 snapshots, from n1 to n2

        12.3 kB  3 copies  first copies of their contents
         8.2 kB  2 copies  real changes, to contents that were already stored
         4.1 kB    1 copy  needless
        24.6 kB  6 copies  in all

        1. ONE-TIME: Renamed folder
           cost   4.1 kB in 1 copy
           when   n2 (the latest)
           what   Clients/ became Authors/
           where  Authors/
           copy   4096 n2/Authors/sanditon

        NOT CHARGED: Real changes, to contents that were already stored
           cost   8.2 kB in 2 copies
           when   n2 (the latest)
           where  Authors/
           copy   4096 n2/Authors/emma
           copy   4096 n2/Authors/persuasion

        There are too few snapshots to tell whether a cause recurs.

        """,
    }
  })
}

test "a file that moves with an edit, and again with the edit undone, is a real change"
    with scenarios {
  with_pages("n1/Inbox/novel=first n2/Reading/novel=second n3/Sent/novel=first", () => {
    expect run_command("d") == CommandResult {
      stdout: """
        3 snapshots, from n1 to n3

         8.2 kB  2 copies  first copies of their contents
         4.1 kB    1 copy  real changes, to contents that were already stored
        12.3 kB  3 copies  in all

        No needless copies were found.

        NOT CHARGED: Real changes, to contents that were already stored
           cost   4.1 kB in 1 copy
           when   n3 (the latest)
           where  Sent/

        """,
    }
  })
}

test "the space that real changes take again is shown after the events" with scenarios {
  files = "n1/Books/emma=all-of-Emma n1/Books/romola=all-of-Romola n2/Books/emma=all "
    + "n2/Books/romola= n2/Inbox/letter=Sir n3/Books/emma=all-of-Emma "
    + "n3/Books/romola=all-of-Romola n3/Filed/letter=Sir"
  with_files(files, () => {
    expect run_command("d --copies").stdout.ends_with("""
         what   Inbox/ became Filed/
         where  Filed/
         copy   512 n3/Filed/letter

      NOT CHARGED: Real changes, to contents that were already stored
         cost   1.0 kB in 2 copies
         when   n3 (the latest)
         where  Books/
         copy   512 n3/Books/emma
         copy   512 n3/Books/romola

      There are too few snapshots to tell whether a cause recurs.

      """)
  })
}

test "the NOT CHARGED block is shown even when nothing is needless" with scenarios {
  files = "n1/Clients/novel.doc=first n2/Clients/novel.doc=second n3/Submitted/novel.doc=first"
  with_files(files, () => {
    expect run_command("d") == CommandResult {
      stdout: """
        3 snapshots, from n1 to n3

        1.0 kB  2 copies  first copies of their contents
         512 B    1 copy  real changes, to contents that were already stored
        1.5 kB  3 copies  in all

        No needless copies were found.

        NOT CHARGED: Real changes, to contents that were already stored
           cost   512 B in 1 copy
           when   n3 (the latest)
           where  Submitted/

        """,
    }
  })
}
