// Runs the command, to see which folders it takes for snapshots, and in what order.
import server/scenarios { CommandResult, run_command, write_file }
import ./drives { make_symlink, rewritten, store, with_drive, with_files, with_pages }

test "a drive's own folders, its files and its links aren't snapshots" with scenarios {
  with_drive(() => {
    plain = run_command("drive")
    for path in ["lost+found/f", ".Trash/f", "backup.log"] { write_file("drive/{path}", "x") }
    make_symlink("10", "drive/latest")
    expect run_command("drive") == plain
    expect run_command("drive/9 drive/10/ drive/latest").stdout
      .starts_with("2 snapshots, from drive/9 to drive/10\n")
  })
}

test "n9 comes before n10, and nothing beside the snapshots is counted" with scenarios {
  files = "n9/Drafts/emma=emma n9/notes n10/Sent/emma=emma "
    + ".Trash/emma=emma lost+found/emma=emma backup.log=emma"
  with_pages(files, () => {
    expect run_command("d --copies") == CommandResult {
      stdout: """
        2 snapshots, from n9 to n10

        4.1 kB    1 copy  first copies of their contents
           0 B    1 copy  empty files
        4.1 kB    1 copy  needless
        8.2 kB  3 copies  in all

        1. ONE-TIME: Renamed folder
           cost   4.1 kB in 1 copy
           when   n10 (the latest)
           what   Drafts/ became Sent/
           where  Sent/
           copy   4096 n10/Sent/emma

        There are too few snapshots to tell whether a cause recurs.

        """,
    }
  })
}

test "a link that the shell lists first doesn't make the newest snapshot the oldest"
    with scenarios {
  with_drive(() => {
    make_symlink("10", "drive/current")
    expect run_command("drive/current drive/9 drive/10") == run_command("drive/9 drive/10")
  })
}

test "naming a link to a named snapshot changes nothing, wherever it stands" with scenarios {
  with_drive(() => {
    store("drive/11/novel", 60)
    target: Path = each("9", "10", "11")
    make_symlink(target, "drive/link")
    slash = each("", "/")
    var folders: List<Text> = ["drive/9{slash}", "drive/10{slash}", "drive/11{slash}"]
    plain = run_command(folders.join(" "))
    folders.insert(each(0..4), "drive/link{slash}")
    expect run_command(folders.join(" ")) == plain
  })
}

test "the snapshots' order can be given, or reversed" with scenarios {
  with_drive(() => {
    expect run_command(each("drive/10 drive/9", "-r drive")).stdout.contains("60 minutes earlier")
  })
}

test "names that count back from the newest get a warning" with scenarios {
  with_drive(() => {
    store("rotated/backup.0/novel", 0)
    store("rotated/backup.1/novel", 0)
    expect run_command("rotated").stderr
      == "unshared: taking backup.0 as the oldest; if it's the newest, add --reverse\n"
    expect run_command("rotated --reverse").stderr == ""
  })
}

test "names that count back from the newest are still taken in their own order" with scenarios {
  with_pages(rewritten("diary", "backup.0 backup.1"), () => {
    expect run_command("d") == CommandResult {
      stdout: """
        2 snapshots, from backup.0 to backup.1

        8.2 kB  2 copies  first copies of their contents
        8.2 kB  2 copies  in all

        No needless copies were found.

        """,
      stderr: "unshared: taking backup.0 as the oldest; if it's the newest, add --reverse\n",
    }
  })
}

test "snapshots with tier names are put in order of age" with scenarios {
  files = "monthly.1/diary=1 monthly.0/diary=2 monthly.0/Clients/novel.doc=novel "
    + "weekly.1/diary=3 weekly.1/Archive/novel.doc=novel weekly.0/diary=4 daily.0/diary=5"
  with_files(files, () => {
    expect run_command(each("d --reverse", "d")) == CommandResult {
      stdout: """
        5 snapshots, from monthly.1 to daily.0

        3.1 kB  6 copies  first copies of their contents
         512 B    1 copy  needless
        3.6 kB  7 copies  in all

        1. ONE-TIME: Renamed folder
           cost   512 B in 1 copy
           when   weekly.1
           what   Clients/ became Archive/
           where  Archive/

        """,
    }
  })
}

// Every name that two families of tiers may have, oldest first.
fn tier_names() -> List<List<Text>> {
  numbers = ["100000000000000000000", "10", "9", "0"]
  ["yearly monthly weekly daily hourly", "delta gamma beta alpha"].map(tiers => {
    tiers.words().list().flat_map(tier => numbers.map(number => "{tier}.{number}"))
  })
}

type Place = Int where 0 <= it < 20
type Folder = clients | authors | archive
type Rotation = List<(Place, Folder)> where 2 <= it.size <= 6

test "snapshots with tier names get the report that they would if named by date" (
  is_greek: Bool,
  drawn: Rotation,
) with scenarios {
  names = tier_names()[if is_greek { 1 } else { 0 }]
  nights = Map
    .of(drawn, ((place, folder)) => (place % names.size, folder))
    .entry_list()
    .sorted_by(night => night.key)
  with_files("", () => {
    for day, night in nights {
      store("tiers/{names[night.key]}/{night.value.name}/novel", 0)
      store("dates/2027-01-1{day}/{night.value.name}/novel", 0)
    }

    var expected = run_command("dates --copies")
    for day, night in nights {
      expected.stdout = expected.stdout.replace("2027-01-1{day}", names[night.key])
    }

    expect run_command("tiers --copies") == expected
    expect run_command("tiers --copies --reverse") == expected
  })
}

test "a drive whose names don't give their order is refused" with scenarios {
  names = each("daily.0 daily.1 before-upgrade", "Mon Tue Fri")
  with_files(rewritten("diary", names), () => {
    result = run_command("d")
    expect result.exit_code == 2 and result.stdout == ""
    expect result.stderr.ends_with("name the snapshots oldest first\n")
  })
}

test "a tier beside any other name is refused, and so is a weekday" with scenarios {
  names = each(
    "daily.0 alpha.0",
    "beta.1 2027-01-09",
    "daily.1 daily",
    "daily.1 daily.",
    "daily.1 daily.-1",
    "daily.1 daily.0.old",
    "daily.1 Daily.0",
    "1 sun",
    "1 WEDNESDAY",
    "tHu",
  )

  with_files(rewritten("diary", names), () => {
    result = run_command(each("d", "d --reverse"))
    expect result.exit_code == 2 and result.stdout == ""
    expect result.stderr.ends_with("name the snapshots oldest first\n")
  })
}

test "a drive isn't refused for names that only resemble tiers or weekdays, or aren't snapshots'"
    with scenarios {
  files = each(
    "1-Mon/f=1 Monday2/f=2 month/f=3",
    "daily/f=1 daily.old/f=2",
    "daily.1/f=1 daily.0/f=2 .sync/f=3 lost+found/f=4 Mon=5",
  )

  with_files(files, () => {
    result = run_command("d")
    expect result.exit_code == 0 and result.stderr == ""
  })
}

test "named snapshots keep their order, with a warning just if one family's are out of order"
    with scenarios {
  oldest_first = ["weekly.0", "daily.10", "daily.9"]
  with_files(rewritten("f", oldest_first.join(" ")), () => {
    places = [each(0..3), each(0..3), each(0..3)]
    if Set.of(places).size < 3 { return }
    slash = each("", "/")
    named = places.map(place => "d/{oldest_first[place]}{slash}")
    result = run_command(each(named.join(" "), "--reverse " + named.reversed().join(" ")))
    expect result.exit_code == 0
    expect result.stdout.starts_with(
      "3 snapshots, from d/{oldest_first[places[0]]} to d/{oldest_first[places[2]]}\n"
    )
    expect if places.is_sorted() {
      result.stderr == ""
    } else {
      result.stderr.contains("out of order")
    }
  })
}

test "named snapshots needn't be of one family" with scenarios {
  with_files("Fri/f=1 daily.1/f=2 beta.2/f=3", () => {
    result =
      run_command(each("d/Fri d/daily.1 d/beta.2", "d/daily.1 d/beta.2", "d/beta.2 d/daily.1"))
    expect result.exit_code == 0 and result.stderr == ""
  })
}
