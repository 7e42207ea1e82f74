# Notes

## Rules that must always hold

1. A real change of contents is never counted as waste.
2. The first stored copy of any contents is never charged.
3. Every needless copy is charged to exactly one event, however many names and nights share it, so
   the events add up to the waste.
4. An event is blamed only for a difference that the snapshots show. The rest is unexplained.
5. The costliest event comes first, and nothing is said to recur unless it struck on three nights.
6. The survey never changes the backups.
7. What couldn't be read is reported, and is never taken for waste or for an incomplete night.
8. The NOT CHARGED block holds exactly the real changes that the summary counts.
9. Snapshots with tier names get the same events as they would if named by date.
10. Every copy that took space on the outlook's nights is in exactly one of its blocks, so the
    blocks add up to "stored".
11. No ONE-TIME event counts toward a pace, and nothing uncharged is STILL AT WORK.
12. The report is the same with or without an outlook.
13. With `--only`, no copy outside the folder is counted or listed.
14. With `--only .`, the report differs only in its first line.
15. No event is STOPPED while most of the files that it last struck are missing.

## Other rules

These are the ones that neither SPEC.md nor README.md gives.

### Snapshots

- Numbers in snapshots' names sort by value. A tier's name is in lower case, and its number is
  digits alone.
- Links, hidden folders and lost+found beside the snapshots are passed over. A snapshot that's named
  twice counts once, in the place of its own name and not a link's.
- `--reverse` also turns round the snapshots that the command line names, before their order is
  checked. An oldest snapshot whose name ends in .0 gets a hint to add it, unless the snapshots are
  one family's.

### Copies

- Only regular files count, and no symbolic link inside a snapshot is followed. Reading may update a
  file's access time.
- A copy is an inode, and costs the blocks that it takes, so holes are free. Blocks that the file
  system shares by itself, as with reflinks, aren't noticed. Empty files are never charged.
- A copy belongs to the night on which it was first seen. Of one night's copies, the first in the
  order of their paths is the earliest.
- A copy with several names counts once, under one name, in the report, for `--only`, in the outlook
  and for UNSURE. That's the name that it's charged under, or the first that really changed, or else
  the first that it had on its first night.
- A duplicate under a new name is needless, even if the original is still there. No sharing broke,
  so it goes in the unexplained group.

### Real changes

- A file has really changed if its name last held other contents, however long ago. That covers a
  file that was renamed over another or to the name of a deleted one, and two folders that swap
  names. A name that comes back with other contents is a rename only if its last file was seen to
  move, by itself or with its folder, and the new one has left another name since.
- A file in a folder that moved is compared with the one at its place in the old folder, even if it
  was missing on the night of the move. If they differ it's a real change, whatever else has those
  contents. A folder that was split or merged is followed by where most of its files went or came
  from.
- Namesakes are files with the same file name. A new name that no rename or return explains is a
  real change if a namesake with other contents left since last night, and wasn't seen to go
  elsewhere. One that was edited in place, or can't be read, hasn't left. For this rule, a name
  explains no rename or return if it went on a night when at least as many of its namesakes came
  unexplained as went. So a file that moves with an edit, and moves again with the edit undone, is a
  real change. A file that was only left out is let off too, if a namesake came on the night that it
  went, and one leaves on the night that it's back.

### What can't be read

- A file that can't be read is left out of the totals, unless it's the first of its size, which
  counts as a first copy.
- A file that comes back isn't judged if one of the nights between couldn't be read, even if a later
  night plainly lacked it. For a renamed file that's asked of its old name and its new one, and not
  of any that it had between. Other new names are let off for this only if their folder couldn't be
  read last night, or they couldn't be read themselves and no rename explains them.
- A copy isn't judged, and isn't in the NOT CHARGED block, if one of its names couldn't be read and
  comes before the first that changed.

### Blame

- If several things differ, the blame goes to the first of: a rename, another file system (which is
  unexplained), a time that moved by two seconds or more, the mode, the owner, a smaller shift of
  time.
- A file that's back unchanged, after nights that were all seen to lack it, is charged to an
  incomplete previous night, on the night of its return. The snapshots can't tell that from a file
  that was deleted or moved away, and then restored.
- A new name is a rename if the same contents left another name since last night, or left earlier
  and had the same file name. Of several, the one whose folder moved to this one counts, or else the
  latest. It's blamed on the highest folder that fits and holds no files now.
- A folder, the top included, also counts as renamed when all that it now holds is under the new,
  deeper folder that its files moved to. That folder is new if all of its files had new names on
  some night since the file was last seen. A path that can't be read counts as something held. So
  each folder that moved is reported by itself if the move was made over two days, or into a folder
  that was already there, even one that got its first file the day before.
- A blank is contents that also stay put under another name, which may be one that's back unchanged
  tonight or can't be read tonight. It shows a folder's rename only if other contents, even another
  blank, show it that night or earlier, or at least half of the old folder's files have a file at
  their place in the new one. Otherwise the copy is an unexplained duplicate. The old folder is the
  one that would be blamed, with the files that it had on the last night that it held any.
- Unless it recurs, each renamed folder is its own event, and so is each shift by whole quarter
  hours up to 14 hours. Otherwise a night has at most one one-time event each for rounded times,
  other times, modes, owners, moved files and missing files. Each of those is a mishap.
- A slow rename is one whose files arrive over several nights. It's one ONE-TIME event, unless it
  recurs or the old folder holds files again between them. Its "when" gives the span, and its cost
  has no nightly rate.

### Recurrence

- A file is the same file through renames, until its contents change. Its duplicates are other
  files.
- A streak is three nights running, and the nights that pauses of up to two join to them. A file has
  its own streak if one kind of cause hits it on those nights. That cause also takes in new files
  that it has hit on every night since they were written, which have no streak of their own. Nightly
  causes of one kind are one event.
- A mishap is nightly too if it has a streak among different files. Here folders' renames with the
  same old parent and the same new parent are one mishap, and the top has no parent. A slow rename
  counts once, with all of its copies, on the first night that it was charged outside any file's
  streak.
- A mishap is on and off if three nights or more each have at least half of their copies among files
  that it hit on three nights. Its other nights are ONE-TIME.
- A night of ten times the usual is an accident, and the usual is measured in two ways.
  - In a streak among different files, it's a number of copies that three nights come within ten
    times of, and is never above the median, which is the higher of two middle nights. So of nights
    that move 1, 20, 1, 20, 1, 20 and 1 files, the three large ones are ONE-TIME. The nights that
    are left out are judged again by themselves, until no more join. But a streak with no usual
    number has no nightly cause and isn't judged again, so nights that move 1, 1, 10, 10, 100, 100
    and 100 files are all ONE-TIME.
  - For a NIGHTLY event, and for a block of the outlook that has copies on three covered nights,
    it's the cost of the third costliest night. A night that costs nothing is never an accident. An
    event is judged so just once, after all the other rules, with a slow rename's copies on the
    nights that they arrived, and the accident's copies are grouped into ONE-TIME events as usual.
- The unexplained group is NIGHTLY if it grew three nights running. It's on and off if its copies
  pass the test for that, less each file's own streaks. If it's both, its title says NIGHTLY and the
  outlook treats it as ON AND OFF. The first snapshot's duplicates count toward neither, nor toward
  its cost each night.

### One folder

- Each copy has the verdict and the event that it has in the whole report, so "what" may name an old
  place outside the folder. The events are ranked by what they cost in the folder.
- The three nights that keep "on the whole drive" out of a title needn't be running. For the
  unexplained group, the folder's copies alone also decide which are in a file's own streak.
- A file with the folder's own name isn't in it. The `.` parts and doubled slashes of FOLDER are
  dropped. Names are compared byte by byte, so one that the report prints with a replacement
  character has to be given as it is on the disk. If `--only` is given twice, the last counts.
- A report may count no copies. Any regular file keeps the folder from being refused, even an empty
  one or a link to a copy that goes under a name elsewhere.
- Whatever couldn't be read is listed, even if it's outside the folder or the folder is refused. A
  report then exits with 1, since a part outside can change a verdict inside.

### The outlook

- It keeps to the closing run of a tier whether one family's snapshots are on a drive or on the
  command line. If there's no outlook to make, there's no report either.
- A copy that takes no space is in no block, and isn't counted in "stored". Empty blocks aren't
  printed. A copy that couldn't be judged is NOT WASTE.
- Whether a NIGHTLY event has stopped goes by the last three snapshots, whichever nights are
  covered, and a copy that takes no space counts. For UNSURE, a name that holds other contents, or
  can't be read, isn't lacking. The STOPPED and UNSURE lines come together, in the report's order.
- An ON AND OFF event never gets a STOPPED line. Once it's cured, it's STILL AT WORK until its last
  copy is older than the nights covered.
- A block's pace is its cost divided by the nights covered, both less the nights that it sets aside,
  rounded up to a byte. The highest comes first, and ties go by event number, then NOT WASTE. SET
  ASIDE comes last.
- "room" is the free space divided by the sum of the paces, rounded down, or "no limit". If a STILL
  AT WORK block is printed, it's also given for NOT WASTE's pace alone. The free space is measured
  as the survey begins.
- `--free` takes digits, alone or followed at once by its unit, in just the case that README.md
  gives. A number of bytes or nights from 2^63 up is a bad value. A bad value, or `--nights` or
  `--free` without `--outlook`, exits with 2.
- Working up from the files, "where" lists each file or folder that holds at least a quarter of the
  block's cost, not counting what's listed beneath it. The top takes any remainder. A folder with
  something listed beneath it reads "rest of". A file and a folder with one name are two places.
- "where" has the costliest first, and then goes by path. `--copies` lists a block's copies by night
  and then path. Both compare whole paths byte by byte. A folder's path has no closing slash, so it
  comes before what it holds, and the top is first.
