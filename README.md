# unshared

Finds out why hard-linked backup snapshots stopped sharing. It follows each file from night to
night, finds where unchanged contents were stored afresh, and charges each needless copy to one
event: shifted times, changed modes or owners, a renamed folder, an incomplete previous night, or
else the unexplained group. It ranks those by cost, and marks each as one-time, nightly, or on and
off. It can also say what's still filling the drive, and how long it has. It only reads the backups.

## Running it

Build it with `stet build`, which writes tmp/main, and install that as `unshared`. Then, on Linux:

    unshared backups                  # each folder in backups is a snapshot, ordered by name
    unshared backups --copies         # also list each block's copies, with their costs in bytes
    unshared backups --only Clients   # count just the copies that were stored in one folder
    unshared backups --outlook        # follow the report with a forecast
    unshared backups --reverse        # the first name is the newest, as with backup.0
    unshared backups/2026-12-0[345]   # just these snapshots, oldest first

A drive whose snapshots are all named TIER.NUMBER is ordered by age, with or without `--reverse`.
The tiers, oldest first, are yearly, monthly, weekly, daily and hourly, or else delta, gamma, beta
and alpha, and within a tier the highest number is oldest. A drive is refused if it mixes one of
those families with any other name, or has a snapshot named just for a weekday (Mon or Monday, in
any case). Then name the snapshots yourself. They keep your order, with a warning if they're one
family's and out of order.

A report begins like this:

    28 snapshots, from 2026-12-01 to 2026-12-28

      7.3 MB   65 copies  first copies of their contents
    344.1 kB      1 copy  real changes, to contents that were already stored
     18.9 MB  122 copies  needless
     26.6 MB  188 copies  in all

    1. ONE-TIME: Shifted times, as by a time zone or summer time
       cost   6.7 MB in 32 copies
       when   2026-12-04
       what   60 minutes earlier
       where  Clients/Woolf/ (2.0 MB)
              Clients/Bronte/ (1.9 MB)
              Clients/Eliot/ (1.7 MB)
              and 1 more (1.1 MB)

    2. NIGHTLY: Shifted times
       cost   5.1 MB in 57 copies, about 190.2 kB each night it strikes
       when   27 of 28 nights, from 2026-12-02 to 2026-12-28 (the latest)

A file that really changed is never charged, even if its new contents were already stored, as when
an edit is undone or a full drive cut it short for a night. After the events, a NOT CHARGED block
says what those copies cost, and when and where they were stored.

It exits with 0 after a full survey, whatever it found. It exits with 1 if parts couldn't be read,
which it lists on standard error, and with 2 if it couldn't make a survey or an outlook, or print
it. Run it when no backup is under way. NOTES.md has the finer rules.

The survey has only names and contents to go by, so it has limits:

- A file that changes as it moves is followed by its folder or by its file name. One whose name and
  contents change at once can't be followed, so it's charged as a duplicate if its new contents were
  already stored. So is one that's missing for a night, and then turns up changed in another folder,
  with no unchanged file to show the move.
- Contents that also stay put under another name, such as a blank contract, show a folder's rename
  only if other contents show it too, or at least half of the old folder's files have a file at
  their place in the new one. So a deleted client can still seem to become a new one, if the old
  folder held just the blank and one other file, if the two share half of their file names or two
  different blanks, or if the blank stays nowhere else. And in a real rename, a blank that arrives a
  night ahead of most of its folder is an unexplained duplicate.

A file is read only if another has the same size, and only once however many snapshots share it.
Sixty nights of 40,000 small files, in 630,000 stored copies, took 20 s and 760 MB from a warm
cache. An outlook on seven of them adds almost nothing, and one on all of them adds 240 MB.
`--only` takes about as long, and adds up to 160 MB.

## What recurs

A cause is NIGHTLY if it strikes on three nights running, whether the same files or different ones.
It's ON AND OFF if it keeps coming back to mostly the same files, on three nights or more, as a
weekly job does. The unexplained group is marked in the same ways, so a full copy every Monday is
`UNEXPLAINED, ON AND OFF`. The rules have limits:

- A night that strikes ten times the usual number of different files is ONE-TIME, until three nights
  running do. So the room is too hopeful for the first two nights after a cause gets ten times
  worse, and one that grows tenfold every night or two may never be seen to recur.
- Folders that go from the same parent to the same parent count as one cause, as when Inbox/day-N/
  becomes Filed/day-N/. So three unrelated renames in Clients/ on three nights running are NIGHTLY
  too. A filing is missed if its parents change every night or two, and so is a night that leaves
  Inbox/ with no files, which reads as "Inbox/ became Filed/".
- A night that costs a NIGHTLY event at least ten times its third costliest is ONE-TIME, along with
  that night's ordinary copies. So at most two nights are split off, and three accidents of like
  cost all stay NIGHTLY. So does a file that was itself struck three nights running, and any
  accident that would leave the event fewer than three nights. Of a slow rename, only the costly
  nights are split off.
- The unexplained group is never split. Once it's on and off, any stray duplicate is STILL AT WORK
  with it, and it never gets a STOPPED line. A weekly job that strikes different files each time
  isn't seen to recur, whether or not it's explained.

## One folder

`--only FOLDER` counts just the copies that were stored in that folder, at any depth, in the
summary, the events, the NOT CHARGED block and `--copies`. FOLDER is a path from the top of each
snapshot, as "where" prints it, with or without its closing slash, and `.` is the top. It matches
whole names, with no wildcards, and needn't be in every snapshot. The first line names it:

    28 snapshots, from 2026-12-01 to 2026-12-28, in Clients/Eliot/ only

The whole drive is still surveyed. So a file that moved into the folder is charged there, and it's
the drive that decides whether an event is NIGHTLY or ON AND OFF. One that struck this folder on
fewer than three nights says so, as in `NIGHTLY on the whole drive: Shifted times`. The unexplained
group is marked NIGHTLY or ON AND OFF by the folder's copies alone. A copy with several names counts
under just one of them. If a client's folder was renamed, ask about each of its names.

It exits with 2, and prints no report, if FOLDER is empty, begins with a slash or has `..` as a
part, or if `--outlook` is given too. It also does if no snapshot has a file in the folder, unless
that's the top or couldn't be read in full.

## The outlook

`--outlook` follows the report with a forecast from the latest seven snapshots, or `--nights N`. It
never covers the oldest. With tier names it keeps to the closing run of the latest's tier, less that
run's oldest, and exits with 2 if that leaves none. The free space is what ordinary users have on
the latest snapshot's file system. `--free 500GB` gives another amount, as a whole number of bytes,
kB, MB, GB or TB, and is needed if the system can't say.

    OUTLOOK: 7 nights, from 2026-12-22 to 2026-12-28
       stored 2.1 MB in 30 copies
       pace   291.4 kB a night
       free   1.0 GB
       room   3,431 nights, or 122,070 nights if the waste stops

    STILL AT WORK: Event 2
       cost   2.0 MB in 22 copies, 283.2 kB a night
       where  Inbox/query-0.doc (630.8 kB)
              Inbox/query-18.doc (630.8 kB)
              Inbox/query-9.doc (630.8 kB)
              rest of ./ (90.1 kB)
       fix    stop what touches these files, or give rsync --checksum --no-times

    NOT WASTE: New and changed files
       cost   49.2 kB in 6 copies, 8.2 kB a night
       where  Office/diary.txt

Each copy that took space on those nights is in one block:

- STILL AT WORK is an ON AND OFF event, or a NIGHTLY one that hasn't stopped. One that missed all of
  the last three snapshots has stopped, and gets a STOPPED line at the end. But if the latest lacks
  more than half of the names that it struck on its last night, as when the drive is full, it's
  still at work and gets an UNSURE line.
- NOT WASTE is what isn't charged, such as a growing mailbox.
- SET ASIDE is the other events, and any night that cost a block at least ten times its third
  costliest. It doesn't count toward the pace.

It's best to stop the cause. The rsync options that a fix suggests, which go after `-a`, each give
something up:

- `--checksum --no-times` gives up the files' modification times, so a restored file is dated by its
  backup. It also reads every file in full each night, which is much slower.
- `--no-perms` gives up exact modes. A change of mode isn't backed up, so a restored file may be
  open to more people than it should be, or no longer run.
- `--no-owner --no-group` gives up owners and groups. Every file belongs to whoever ran the backup.
- More than one `--link-dest` loses nothing, but takes longer to search, and rsync allows only 20.

The forecast has limits too:

- A snapshot counts as a night, so with hourly or weekly snapshots the room is in hours or weeks.
- It assumes that no snapshot is deleted. If old ones are rotated out, the drive lasts longer.
- A weekly job needs three weeks covered to be told from an accident, so give `--nights 21` or more.
  With less, its cost may be set aside, and the room is then too hopeful.
- What couldn't be read isn't in the pace. The outlook is still printed, with exit code 1.
- A STOPPED line may be wrong if the last three snapshots couldn't be read in full, since the event
  may have struck in a part that wasn't seen. It may also be wrong if a full drive left half of the
  last files that were struck, or only cut them short, since just their names are looked for.
- Snapshots can't show why files went. A cause that was cured stays UNSURE if the files that it last
  struck were then deleted or moved.
- An UNSURE event's pace is averaged with the nights that lacked its files, so the room is too
  hopeful. If it struck on none of the nights covered, it has no block and no pace at all.

## What's proved, and what's tested

The proofs start from the files as they were read, with equal contents already recognized, and stop
before anything is printed. To "charge" a copy is to count it as needless.

What's charged:

- A copy isn't charged if, the night before, any of its names held other contents or was in a part
  that couldn't be read. Nor is it if a name comes back with other contents, or its place couldn't
  be read while it was away, unless those contents left another name meanwhile, as in a rename.
  Following a changed or unreadable file to a new name is only tested, and has the limits above.
- The first copy of any contents is never charged, and every copy is judged just once.
- A file that's stored afresh with the same name and contents as the night before is charged, for
  just the space that it takes, unless it's empty. If it has several names, that must be so of them
  all. That renamed, returning and duplicated files are charged too is only tested.
- The NOT CHARGED block is made from just the copies that were judged real changes, each with the
  space that it takes. That those files did change, and that the block agrees with the summary, is
  only tested.

What's blamed:

- A copy is blamed on a time, mode or owner only if that differs from the last copy under its name,
  which had the same contents. It's blamed on an incomplete night only if it came back with all of
  those the same. Either way, any nights between were read at that place, and lacked the file.
- A copy is blamed on a rename only if the night before was seen to lack its name. Where it came
  from is only tested.
- Each charged copy is in exactly one event, the events add up to the waste, and the costliest is
  first. Which event it's in, and so that the event's title fits the copy's cause, is only tested.

One folder:

- Each copy goes by one name. `--only` selects just the copies whose name is in the folder, and
  `--only .` selects them all. Choosing that name, reading FOLDER, and printing only the selected
  copies are only tested.
- A folder is taken to have no files only if none was seen there and all of it could be read. If a
  snapshot was read in full, a folder with no file is never taken to have one. The refusal that
  follows is only tested.

The outlook:

- Each copy that took space on its nights is in exactly one block, and the blocks add up to
  "stored". A STILL AT WORK block has only copies charged to its event, which is never ONE-TIME.
  NOT WASTE has no charged copy.
- SET ASIDE has no pace. Any other block's pace, over the nights covered, comes to at least its
  cost. The room is the most whole nights that fit at a given pace. Which copies are set aside,
  that a pace isn't too high, and adding up the paces are only tested. So it isn't proved that the
  drive will last as long as the room says.
- No event is judged to have stopped if the latest snapshot was seen to lack more than half of the
  names that it struck on its last night, counting one name for each copy.
- A NIGHTLY event with a known cause is judged to be at work just if one of its copies is in the
  last three snapshots. Otherwise it's UNSURE if most of those names are lacking, and has stopped if
  not. That it then gets its block and its line, and when the unexplained group is at work, are only
  tested. A STOPPED line doesn't prove that the cause has stopped, since its latest copies may have
  been put in ONE-TIME events.

The compiler checks that the program only reads files, and runs no other program.

Only tested: reading the disk and noticing what can't be read, recognizing equal contents (by
SHA-256), the order of the snapshots, finding renames and joining the nights of a slow one, telling
accidents from causes that recur (including that those struck on three nights), the free space, the
closing run of a tier, the order of the outlook's blocks and their "where", passing each step's
answer to the next, and the text, including that the report is the same with an outlook, and
differs only in its first line with `--only .`. The tests use examples, slow models, generated
histories of edits, renames, identical files and bad nights, drawn causes and accidents, and backups
that are staged on a real disk. Owners, second disks, reused inode numbers and denied access are
tried only on a simulated disk.

Checked at run time: the program is allowed to read only what its command line names.
