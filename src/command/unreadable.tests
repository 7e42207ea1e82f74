// Runs the command on drives with parts that can't be read.
import server/scenarios { run_command, write_file }
import ./drives { deny_access, store, with_drive }

test "a night that can't be read is reported, and isn't called incomplete" with scenarios {
  with_drive(() => {
    store("drive/11/novel", 3600)
    deny_access("drive/10")
    result = run_command("drive")
    expect result.exit_code == 1
    expect result.stderr == """
      unshared: "drive/10": access is denied
      unshared: 1 path couldn't be read, so there may be more waste

      """
    expect result.stdout.contains("1 copy  not judged")
    expect result.stdout.ends_with("No needless copies were found.\n")
  })
}

test "a night that can't be read isn't blamed for a later one that lacks the file" with scenarios {
  with_drive(() => {
    for night in ["1", "2", "4"] { store("gaps/{night}/x/f", 0) }
    write_file("gaps/3/other", "x")
    deny_access("gaps/2/x")
    result = run_command("gaps")
    expect result.exit_code == 1
    expect result.stdout.contains("1 copy  not judged, as an earlier night couldn't be read\n")
    expect result.stdout.ends_with("No needless copies were found.\n")
  })
}

test "every path that can't be read is listed" with scenarios {
  with_drive(() => {
    for night in ["9", "10"] {
      store("drive/{night}/x/f", 0)
      deny_access("drive/{night}/x")
    }

    expect run_command("drive").stderr == """
      unshared: "drive/9/x": access is denied
      unshared: "drive/10/x": access is denied
      unshared: 2 paths couldn't be read, so there may be more waste

      """
  })
}
