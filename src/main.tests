// These tests run the real main on a simulated machine. Those of one subject are in command/.
import server/scenarios { CommandResult, run_command, start_command }
import ./command/drives { refusal, with_drive }

test "a report on two snapshots has a summary, an event and its copies" with scenarios {
  with_drive(() => {
    expect run_command("drive --copies") == CommandResult {
      stdout: """
        2 snapshots, from 9 to 10

         512 B    1 copy  first copies of their contents
         512 B    1 copy  needless
        1.0 kB  2 copies  in all

        1. ONE-TIME: Shifted times, as by a time zone or summer time
           cost   512 B in 1 copy
           when   10 (the latest)
           what   60 minutes later
           where  ./
           copy   512 10/novel

        There are too few snapshots to tell whether a cause recurs.

        """,
    }
  })
}

test "the command exits with 2 if it isn't given two snapshots" with scenarios {
  with_drive(() => {
    expect run_command(each("x", "drive/9 x")) == refusal(`"x": no such file or folder`)
    expect run_command("drive/9 drive/9/novel") == refusal(`"drive/9/novel": it isn't a folder`)
    expect run_command("drive/9") == refusal("found 0 snapshots, and a survey needs two")
    expect run_command("drive/9 drive/9") == refusal("found 1 snapshot, and a survey needs two")
    expect run_command("").exit_code == 2
    expect run_command("--help").stdout.contains("usage")
  })
}

test "a reader that goes away ends the tool with 141" with scenarios {
  with_drive(() => {
    process = start_command("drive")
    process.close_output()
    expect process.wait_for_exit(1m) == 141
  })
}
