# unshared

`unshared` finds out why hard-linked backups have begun to fill their drive.

Backups made by `rsync --link-dest` or rsnapshot keep a snapshot of every night, and should take
little space, because an unchanged file is only a hard link to the night before's copy. That sharing
breaks when a file's time, mode or owner changes, when its folder is renamed, or when the night
before was incomplete. The same contents are then stored again.

This program follows each file from night to night, and finds those needless copies. It charges each
to one event, or else to an unexplained group. It ranks the events by cost, and tells one-time
accidents from causes that recur. It can also say how long the drive has left. It runs on Linux, and
it only reads the backups.

## Surveying a drive

Build it with `stet build`, which writes tmp/main, and copy that to a folder on your PATH as
`unshared`. Give it the folder that holds the snapshots, at a time when no backup is under way.

To try it, run these commands in an empty folder. They make four snapshots that share a novel, until
its folder is renamed on the last night. A letter never changes, but gets a new time every night.

```sh
mkdir -p backups/night-1/Clients
seq 20000 > backups/night-1/Clients/novel.doc
for n in 2 3; do cp -al backups/night-1 backups/night-$n; done
mkdir backups/night-4
cp -a backups/night-3/Clients backups/night-4/Authors
for n in 1 2 3 4; do
  echo "Dear agent" > backups/night-$n/letter.doc
  touch -d "2027-01-0$n 12:00 UTC" backups/night-$n/letter.doc
done
unshared backups
```

On a disk with the usual blocks of 4,096 bytes, this is the whole report:

```text
4 snapshots, from night-1 to night-4

114.7 kB  2 copies  first copies of their contents
122.9 kB  4 copies  needless
237.6 kB  6 copies  in all

1. ONE-TIME: Renamed folder
   cost   110.6 kB in 1 copy
   when   night-4 (the latest)
   what   Clients/ became Authors/
   where  Authors/

2. NIGHTLY: Shifted times
   cost   12.3 kB in 3 copies, about 4.1 kB each night it strikes
   when   3 of 4 nights, from night-2 to night-4 (the latest)
   what   1 day later
   where  ./
```

The summary counts every stored copy, and the events follow, costliest first. An event is NIGHTLY if
its cause strikes on three nights running, whether the same files or different ones. It's ON AND OFF
if it keeps coming back to mostly the same files, on three nights or more, as a weekly job does.
Otherwise it's ONE-TIME. The unexplained group is marked in the same ways, so a full copy every
Monday is `UNEXPLAINED, ON AND OFF`.

A file that's seen to have really changed is never charged, even if its new contents were already
stored, as when an edit is undone or a full drive cut it short for a night. After the events, a NOT
CHARGED block says what those copies cost, and when and where they were stored.

There are other ways to run it:

    unshared backups --copies         # also list each block's copies, with their costs in bytes
    unshared backups --outlook        # follow the report with a forecast
    unshared backups --only Clients   # count just the copies that were stored in one folder
    unshared backups --reverse        # the first name is the newest, as with backup.0
    unshared backups/night-[234]      # survey just these snapshots, oldest first

Each folder in the drive is a snapshot, and they're put in order by name. But a drive whose
snapshots are all named TIER.NUMBER is ordered by age, with or without `--reverse`. The tiers,
oldest first, are yearly, monthly, weekly, daily and hourly, or else delta, gamma, beta and alpha,
and within a tier the highest number is oldest. A drive is refused if it mixes one of those two
families with any other name, or has a snapshot named just for a weekday (Mon or Monday, in any
case). Then name the snapshots yourself. They keep your order, with a warning if they're one
family's and out of order.

It exits with 0 after a full survey, whatever it found. It exits with 1 if parts couldn't be read,
which it lists on standard error, and with 2 if it couldn't make a survey or an outlook, or print
it. NOTES.md has the finer rules.

## Limits

The most harmful come first. Several are about the outlook, which is described below. Its "pace" is
what a night costs, and its "room" is how many more nights fit.

1. **The room leaves out the folders that each snapshot stores afresh.** 2,200 of them cost 9.0 MB a
   night, so 100 MB lasts 11 nights where the outlook says 24,414. Compare the pace with what `du`
   says that a night adds.
2. **Snapshots can be put in the wrong order, mostly with no warning,** and a rename is then
   reported backward. That happens with names such as 31-12-2026, 2027-Feb-01, Daily.0, or backup.1
   for the newest. A stray logs/ is taken for a snapshot, and so are the folders of a snapshot
   that's named alone. So check the report's first line. If the order is in doubt, name two or more
   snapshots yourself, oldest first, as in `unshared backups/31-12-2026 backups/01-01-2027`. Use
   `--reverse` only if the names count straight back from the newest, as backup.1 and backup.2 do.
3. **A STOPPED line can be wrong.** A snapshot counts as a night, so with hourly snapshots a daily
   job can be STOPPED. The line may also be wrong if the last three snapshots couldn't be read in
   full, since the event may have struck in a part that wasn't seen. And it may be wrong if a full
   drive left half of the last files that were struck, or only cut them short, since just their
   names are looked for.
4. **A cause that recurs can be taken for accidents,** which makes the room too hopeful.
   - A weekly job needs three weeks covered to be told from an accident, so give `--nights 21` or
     more. One that strikes different files each time is never seen to recur, whether or not it's
     explained.
   - A night that strikes ten times the usual number of different files is ONE-TIME, until three
     nights running do. So the first two nights after a cause gets ten times worse are missed, and
     one that grows tenfold every night or two may never be seen to recur.
   - Folders that go from the same parent to the same parent count as one cause, as when
     Inbox/day-N/ becomes Filed/day-N/. Such a filing is missed if its parents change every night or
     two. So is a night that leaves Inbox/ with no files, which reads as "Inbox/ became Filed/".
5. **A pace can be too low.** A new cause's pace is averaged with the nights before it began, and an
   UNSURE event's with the nights that lacked its files. If that event struck on none of the nights
   covered, it has no block and no pace at all. What couldn't be read isn't in the pace either,
   though the outlook is still printed, with exit code 1.
6. **The room is counted in snapshots,** so with hourly or weekly ones it's in hours or weeks. It
   assumes that none is deleted. If old ones are rotated out, the drive lasts longer.
7. **Some waste is taken for real changes.** Files that rotate through numbered names, as mail.0
   becomes mail.1, count as real changes. So can an unchanged file whose earlier copy couldn't be
   read.
8. **A real change can be charged if its file can't be followed.** A file that changes as it moves
   is followed by its folder or by its file name. One whose name and contents change at once is
   charged as a duplicate, if its new contents were already stored. One that's missing for a night,
   and then turns up changed in another folder, with no unchanged file to show the move, can be
   charged too.
9. **A cured cause can seem to be at work.** One stray duplicate puts a cured `UNEXPLAINED, NIGHTLY`
   group back at work, since that group is never split. Once it's on and off, any stray duplicate is
   STILL AT WORK with it, and it never gets a STOPPED line. And snapshots can't show why files went,
   so a cured cause stays UNSURE if the files that it last struck were then deleted or moved.
10. **Accidents can be taken for a cause that recurs.** Three unrelated renames in Clients/, on
    three nights running, are NIGHTLY. A night that costs a NIGHTLY event at least ten times its
    third costliest is ONE-TIME, along with that night's ordinary copies. So at most two nights are
    split off, and three accidents of like cost all stay NIGHTLY. So does a file that was itself
    struck three nights running, and any accident that would leave the event fewer than three
    nights. Of a rename whose files arrive over several nights, only the costly nights are split
    off.
11. **A blank form can mislead.** Contents that also stay put under another name, such as a blank
    contract, are weak evidence of a folder's rename. A deleted client can still seem to become a
    new one, if the old folder held just the blank and one other file, if the two share half of
    their file names or two different blanks, or if the blank stays nowhere else. And in a real
    rename, a blank that arrives a night ahead of most of its folder is an unexplained duplicate.
12. **Two shapes are slow.** Three sparse 16 GB files took 69 s, and a year of weekly filing from a
    folder that once held 20,000 files took 83 s.

Otherwise it's quick, since a file is read only if another has the same size, and only once however
many snapshots share it. Sixty nights of 40,000 small files, in 630,000 stored copies, took 20 s and
760 MB from a warm cache. An outlook on seven of them adds almost nothing, and one on all of them
adds 240 MB. `--only` takes about as long, and adds up to 160 MB.

## The outlook

`--outlook` follows the report with a forecast from the latest seven snapshots, or `--nights N`. It
never covers the oldest. With tier names it keeps to the closing run of the latest's tier, less that
run's oldest, and exits with 2 if that leaves none. The free space is what ordinary users have on
the latest snapshot's file system. `--free 500GB` gives another amount, as a whole number of bytes,
kB, MB, GB or TB, and is needed if the system can't say.

On the drive above, this command prints the same report, and then the outlook that's shown below it:

```sh
unshared backups --outlook --free 1MB
```

```text
OUTLOOK: 3 nights, from night-2 to night-4
   stored 122.9 kB in 4 copies
   pace   4.1 kB a night
   free   1.0 MB
   room   244 nights, or no limit if the waste stops

STILL AT WORK: Event 2
   cost   12.3 kB in 3 copies, 4.1 kB a night
   where  letter.doc
   fix    stop what touches these files, or give rsync --checksum --no-times

SET ASIDE: Not expected again
   cost   110.6 kB in 1 copy
   where  Authors/novel.doc
```

Each copy that took space on those nights is in one block:

- Each ON AND OFF event has a STILL AT WORK block, with a fix to try, and so does each NIGHTLY one
  that hasn't stopped. That includes the unexplained group, if it's marked as either. A NIGHTLY
  event that missed all of the last three snapshots has stopped, and gets a STOPPED line at the end.
  But if the latest lacks more than half of the names that it struck on its last night, as when the
  drive is full, it's still at work and gets an UNSURE line.
- NOT WASTE holds what isn't charged, such as a growing mailbox.
- SET ASIDE holds the other events, and any night that cost a block at least ten times its third
  costliest. It doesn't count toward the pace.

It's best to stop the cause. The rsync options that a fix suggests, which go after `-a`, each give
something up:

- `--checksum --no-times` gives up the files' modification times, so a restored file is dated by its
  backup. It also reads every file in full each night, which is much slower.
- `--no-perms` gives up exact modes. A change of mode isn't backed up, so a restored file may be
  open to more people than it should be, or no longer run.
- `--no-owner --no-group` gives up owners and groups. Every file belongs to whoever ran the backup.
- More than one `--link-dest` loses nothing, but takes longer to search, and rsync allows only 20.

## One folder

`--only FOLDER` counts just the copies that were stored in that folder, at any depth, in the
summary, the events, the NOT CHARGED block and `--copies`. FOLDER is a path from the top of each
snapshot, as "where" prints it, with or without its closing slash, and `.` is the top. It matches
whole names, with no wildcards, and needn't be in every snapshot. The first line names it:

    4 snapshots, from night-1 to night-4, in Authors/ only

The whole drive is still surveyed. So a file that moved into the folder is charged there, and it's
the drive that decides whether an event is NIGHTLY or ON AND OFF. One that struck this folder on
fewer than three nights says so, as in `NIGHTLY on the whole drive: Shifted times`. The unexplained
group is marked NIGHTLY or ON AND OFF by the folder's copies alone. A copy with several names counts
under just one of them. If a client's folder was renamed, ask about each of its names.

It exits with 2, and prints no report, if FOLDER is empty, begins with a slash or has `..` as a
part, or if `--outlook` is given too. It also does if no snapshot has a file in the folder, unless
that's the top or couldn't be read in full.

## What's proved, and what's tested

The proofs start from the files as they were read, with equal contents already recognized, and stop
before anything is printed. To "charge" a copy is to count it as needless.

This is proved about which copies are charged:

- A copy isn't charged if, the night before, any of its names held other contents or was in a part
  that couldn't be read. Nor is it if a name comes back with other contents, or its place couldn't
  be read while it was away, unless those contents left another name meanwhile, as in a rename.
  Following a changed or unreadable file to a new name is only tested, and has the limits above.
- The first copy of any contents is never charged, and every copy is judged just once.
- A file that's stored afresh with the same name and contents as the night before is charged, for
  just the space that it takes, unless it's empty. If it has several names, that must be so of them
  all. That renamed, returning and duplicated files are charged too is only tested.
- The NOT CHARGED block is made from just the copies that were judged real changes, each with the
  space that it takes. That those files did change, and that the block agrees with the summary, is
  only tested.

This is proved about what they're blamed on:

- A copy is blamed on a time, mode or owner only if that differs from the last copy under its name,
  which had the same contents. It's blamed on an incomplete night only if it came back with all of
  those the same. Either way, any nights between were read at that place, and lacked the file.
- A copy is blamed on a rename only if the night before was seen to lack its name. Where it came
  from is only tested.
- Each charged copy is in exactly one event, the events add up to the waste, and the costliest is
  first. Which event it's in, and so that the event's title fits the copy's cause, is only tested.

This is proved about a report on one folder:

- Each copy goes by one name. `--only` selects just the copies whose name is in the folder, and
  `--only .` selects them all. Choosing that name, reading FOLDER, and printing only the selected
  copies are only tested.
- A folder is taken to have no files only if none was seen there and all of it could be read. If a
  snapshot was read in full, a folder with no file is never taken to have one. The refusal that
  follows is only tested.

This is proved about the outlook:

- Each copy that took space on its nights is in exactly one block, and the blocks add up to
  "stored". A STILL AT WORK block has only copies charged to its event, which is never ONE-TIME.
  NOT WASTE has no charged copy.
- SET ASIDE has no pace. Any other block's pace, over the nights covered, comes to at least its
  cost. The room is the most whole nights that fit at a given pace. Which copies are set aside,
  that a pace isn't too high, and adding up the paces are only tested. So it isn't proved that the
  drive will last as long as the room says.
- No event is judged to have stopped if the latest snapshot was seen to lack more than half of the
  names that it struck on its last night, counting one name for each copy.
- A NIGHTLY event with a known cause is judged to be at work just if one of its copies is in the
  last three snapshots. Otherwise it's UNSURE if most of those names are lacking, and has stopped if
  not. That it then gets its block and its line, and when the unexplained group is at work, are only
  tested. A STOPPED line doesn't prove that the cause has stopped, since its latest copies may have
  been put in ONE-TIME events.

The compiler checks that the program only reads files, and runs no other program. As it runs, it's
allowed to read only what its command line names.

The rest isn't proved:

- Reading the disk, noticing what can't be read, and recognizing equal contents, by SHA-256, are
  only tested. So are the order of the snapshots, the closing run of a tier and the free space.
- Finding renames, joining the nights of a slow one, and telling accidents from causes that recur
  are only tested, including that those causes struck on three nights.
- Passing each step's answer to the next is only tested. So is the text, including the order of the
  outlook's blocks and their "where", and that the report is the same with an outlook, and differs
  only in its first line with `--only .`.

The tests use examples, slow models, generated histories of edits, renames, identical files and bad
nights, drawn causes and accidents, and backups that are staged on a real disk. Owners, second
disks, reused inode numbers and denied access are tried only on a simulated disk. `stet prove` runs
the proofs, and `stet test --scripts` runs the tests, including this page's example.
