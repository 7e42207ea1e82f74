# Notes

## Open questions about the spec

- **Should a cause be NIGHTLY if it grew so fast that it never had a usual number of copies?** Take
  nights that move 1, 1, 10, 10, 100, 100 and 100 different files. No nightly cause left the last
  three out, so they aren't judged again, and all seven are ONE-TIME. We could judge the nights
  above the median by themselves.
- **For UNSURE, does a copy with several names count once?** We say that it does, by the name that
  the report gives it. We could look for each of its names in the latest snapshot.

## Rules that must always hold

1. A real change of contents is never counted as waste.
2. The first stored copy of any contents is never charged.
3. Every needless copy is charged to exactly one event, however many names and nights share it, so
   the events add up to the waste.
4. An event is blamed only for a difference that the snapshots show. The rest is unexplained.
5. The costliest event comes first, and nothing is said to recur unless it struck on three nights.
6. The survey never changes the backups.
7. What couldn't be read is reported, and is never taken for waste or for an incomplete night.
8. The NOT CHARGED block holds exactly the real changes that the summary counts.
9. Snapshots with tier names get the same events as they would if named by date.
10. Every copy that took space on the outlook's nights is in exactly one of its blocks, so the
    blocks add up to "stored".
11. No ONE-TIME event counts toward a pace, and nothing uncharged is STILL AT WORK.
12. The report is the same with or without an outlook.
13. With `--only`, no copy outside the folder is counted or listed.
14. With `--only .`, the report differs only in its first line.
15. No event is STOPPED while most of the files that it last struck are missing.

## Other rules

Snapshots and copies:

- Numbers in snapshots' names sort by value. Links, hidden folders and lost+found beside the
  snapshots are passed over, and a snapshot that's named twice counts once, in the place of its own
  name and not a link's.
- A tier's name is in lower case, and its number is digits alone. `--reverse` also turns round the
  snapshots that the command line names, before their order is checked.
- Unless the snapshots are one family's, an oldest one whose name ends in .0 gets a hint to add
  `--reverse`.
- Only regular files count, and no symbolic link inside a snapshot is followed.
- A copy is an inode, and costs the blocks that it takes, so holes are free. Blocks that the file
  system shares by itself, as with reflinks, aren't noticed. Empty files are never charged.
- Of the copies that first appear on one night, the first in the order of their paths is the
  earliest.
- A file that changes to contents that are already stored is a real change, and is never charged.
  That covers an undone edit, a file that was renamed over another or to the name of a deleted one,
  two folders that swap names, and a file that the night before held cut short or empty.
- A duplicate under a new name is needless, even if the original is still there. No sharing broke,
  so it goes in the unexplained group.
- A file that comes back isn't judged if one of the nights between couldn't be read, even if a later
  night plainly lacked it. For a renamed file that's asked of its old name and its new one, and not
  of any that it had between. Other new names are let off for this only if their folder couldn't be
  read last night, or they couldn't be read themselves and no rename explains them.
- In the NOT CHARGED block, a copy with several names goes under the first that changed. If an
  earlier one of its names couldn't be read, the copy isn't judged, and isn't in the block.
- A file that can't be read is left out of the totals, unless it's the first of its size, which
  counts as a first copy. Reading may update a file's access time.

Blame:

- A changed owner is a cause of its own, and isn't unexplained.
- If several things differ, the blame goes to the first of: a rename, another file system (which is
  unexplained), a time that moved by two seconds or more, the mode, the owner, a smaller shift of
  time.
- A file that's back unchanged, after nights that were all seen to lack it, is charged to an
  incomplete previous night, on the night of its return. The snapshots can't tell that from a file
  that was deleted or moved away, and then restored.
- A new name is a rename if the same contents left another name since last night, or left earlier
  and had the same file name. Of several, the one whose folder moved to this one counts, or else the
  latest. It's blamed on the highest folder that fits and holds no files now.
- A folder, the top included, also counts as renamed when all that it now holds is under the new,
  deeper folder that its files moved to. That folder is new if all of its files had new names on
  some night since the file was last seen. A path that can't be read counts as something held.
- Moving everything into a folder that was already there isn't one rename, and each folder that
  moved is reported. The same goes for a move that's made over two days, or into a folder that got
  its first file the day before.
- Contents that also stay put under another name show a folder's rename only if other contents show
  it too, that night or earlier, or at least half of the old folder's files have a file at their
  place in the new one. Otherwise the copy is an unexplained duplicate. The old folder is the one
  that would be blamed, with the files that it had on the last night that it held any. A name that's
  back unchanged tonight, or can't be read tonight, has stayed put.
- Those other contents may stay put elsewhere too. So two different blanks show a rename together,
  even for a new client who only got two of a deleted client's forms.
- A file in a folder that moved is compared with the one at its place in the old folder, even if it
  was missing on the night of the move. If they differ it's a real change, whatever else has those
  contents. A folder that was split or merged is followed by where most of its files went or came
  from.
- A new name that no rename explains is a real change if a file with the same file name and other
  contents left since last night, and wasn't seen to go elsewhere. Its name has to be gone: a file
  that was edited in place, or can't be read, hasn't left.
- A name is superseded if it goes on a night when at least as many of its namesakes come unexplained
  as go. The rule above then holds even where that name would explain a rename or a return.
- So a file that moves with an edit, and moves again with the edit undone, is a real change. A file
  that was only left out is let off too, if a namesake came on the night that it went, and one
  leaves on the night that it's back.
- A name that comes back with other contents than it last held is a real change, however long it was
  gone. It's a rename only if its last file was seen to move, by itself or with its folder, and the
  new one has left another name since.
- Unless it recurs, each renamed folder is its own event, and so is each shift by whole quarter
  hours up to 14 hours. Otherwise a night has at most one one-time event each for rounded times,
  other times, modes, owners, moved files and missing files.
- One folder's rename whose files arrive over several nights is one ONE-TIME event, unless it
  recurs as below, or the old folder holds files again between them. Its "when" gives the span, and
  its cost has no nightly rate.

Recurrence:

- A file is the same file through renames, until its contents change. Its duplicates are other
  files.
- A cause is nightly if it hits the same file three nights running. The streak then survives
  pauses of up to two nights, and takes in new files that it has hit since they were written.
- So is a mishap that happens three nights running to different files, apart from a night that hits
  ten times the usual number of copies. A number is usual only if three nights come within ten times
  of it. Nightly causes of one kind are one event.
- In that rule, folders' renames with the same old parent and the same new parent are one mishap.
  The top has no parent, so its move isn't like that of a folder in it. A slow rename counts once,
  with all of its copies, on the first night that it was charged outside any file's streak.
- Large accidents stay out of a small nightly cause. The usual number is never above the streak's
  median, which is the higher of two middle nights. So of seven nights running that move 1, 20, 1,
  20, 1, 20 and 1 different files, the three large ones are ONE-TIME.
- The nights that are left out of a nightly cause for their number of copies are judged again by
  themselves, by the same rule, until no more join. A streak with no usual number has no nightly
  cause, so none of its nights is judged again.
- A mishap is on and off if it keeps returning to mostly the same files, on three nights or more.
  A night counts if at least half of its copies are of files that the mishap hit on three nights.
- After all the other rules, a night that costs a NIGHTLY event at least ten times its third
  costliest is an accident, unless it costs nothing. Its copies become ONE-TIME, grouped as usual,
  except those in a file's own streak. If that would leave the event fewer than three nights, it
  stays whole. This is done once, and a slow rename's copies count here on the nights they arrived.
- The unexplained group is never split. It's marked nightly if it grew three nights running. The
  first snapshot's duplicates don't count toward that, toward its being on and off, or toward its
  cost each night.
- The whole group is on and off if its copies pass the test for that, less each file's own nightly
  streaks. The outlook then treats it as an ON AND OFF event. Its title is "UNEXPLAINED, ON AND
  OFF", unless it's marked NIGHTLY.
- A file's own streak is its three nights running, and what pauses join to them. A new file that was
  only taken into others' streaks has none.

One folder:

- `--only` chooses which copies are counted, and the whole drive is still surveyed. So each copy has
  the verdict and the event that it has in the whole report, and "what" may name an old place
  outside the folder. The events are ranked by what they cost in the folder.
- A NIGHTLY or ON AND OFF event that struck the folder on fewer than three nights has "on the whole
  drive" in its title. Those nights needn't be running. The unexplained group has no one cause, so
  the folder's copies alone decide its mark, and which of them are in a file's own streak.
- A copy is in the folder if the name that it goes under in the outlook is below it. A file with the
  folder's own name isn't in it.
- The `.` parts and doubled slashes of FOLDER are dropped. Names are compared byte by byte, so one
  that the report prints with a replacement character has to be given as it is on the disk. If
  `--only` is given twice, the last counts.
- Any regular file, even an empty one or a link to a copy that goes under a name elsewhere, keeps
  the folder from being refused. So the report may count no copies.
- A folder that couldn't be read in full isn't refused, even if no file was seen in it, since it may
  have some. It then gets a report of no copies.
- Whatever couldn't be read is listed, even if it's outside the folder or the folder is refused. A
  report then exits with 1, since a part outside can change a verdict inside.

The outlook:

- It covers the latest seven snapshots, or `--nights N`, but never the oldest. With one family's
  tier names, on a drive or on the command line, it keeps to the closing run of the latest's tier,
  less that run's oldest. If that leaves none, it exits with 2 and prints no report.
- A copy belongs to the night on which it was first seen. One that takes no space is in no block,
  and isn't counted in "stored". Empty blocks aren't printed.
- Each ON AND OFF event, and each NIGHTLY one that hasn't stopped, has a STILL AT WORK block, with a
  fix to try. That includes the unexplained group if it's marked as either. Other events' copies are
  SET ASIDE. Every copy that isn't charged is NOT WASTE, even one that couldn't be judged.
- A NIGHTLY event has stopped if it has no copy in the last three snapshots, whichever nights are
  covered. A copy that takes no space counts here, as it does in the report.
- But it's UNSURE, and hasn't stopped, if the latest snapshot lacks more than half of the names that
  it struck on its last night. Each copy counts once, by the name that the report gives it. A name
  that holds other contents, or can't be read, isn't lacking.
- So it has stopped even if those snapshots couldn't be read where it strikes. The run exits with 1.
- The STOPPED and UNSURE lines come last, together, in the report's order.
- An ON AND OFF event never gets a STOPPED line. Once it's cured, it's STILL AT WORK until its last
  copy is older than the nights covered.
- If a block other than SET ASIDE has copies on three covered nights or more, a night that cost it
  at least ten times its third costliest is large. That block's copies from it are SET ASIDE.
- A block's pace is its cost divided by the nights covered, both less its large nights, rounded up
  to a byte. The highest comes first, and ties go by event number, then NOT WASTE. SET ASIDE has no
  pace, and comes last.
- "room" is the free space divided by the sum of the paces, rounded down, or "no limit". If a STILL
  AT WORK block is printed, it's also given for NOT WASTE's pace alone.
- The free space is what ordinary users have on the latest snapshot's file system, as the survey
  begins. If the system can't say, it exits with 2 and asks for `--free`.
- `--free` takes digits, alone or followed at once by kB, MB, GB or TB, in just that case. A number
  of bytes or nights from 2^63 up is a bad value. A bad value, or `--nights` or `--free` without
  `--outlook`, exits with 2.
- Working up from the files, "where" lists each file or folder that holds at least a quarter of the
  block's cost, not counting what's listed beneath it. The top takes any remainder. A folder with
  something listed beneath it reads "rest of". The costliest comes first, then by path.
- A copy with several names goes under the one that the report gives it, or else the first that it
  had on its first night. `--copies` lists a block's copies by night and then path.
- Both lists compare whole paths byte by byte. A folder's path has no closing slash, so it comes
  before what it holds, and the top is first. A file and a folder with one name are two places.
