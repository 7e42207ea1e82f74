# Reviews

## 2027-01-09, of 792a394

### What was tried

The built program, on real hard links made as `rsync -a --link-dest` would make them:

- 20,000 random histories of edits, undone edits, moves, twins and incomplete nights, against what
  really happened to each file. None crashed, and `--only` always agreed with the whole report. In
  them 15 real changes were charged and 18 needless copies weren't. The smallest 21 were read, and
  seem to follow NOTES.md's rules for files that are hard to follow. See the known gaps below.
- Odd values of `--only`, `--nights` and `--free`, names that aren't UTF-8 or hold escapes, the most
  distant times, a linked drive, one snapshot inside another, a full or closed output, a file cut
  short or replaced while it was read, 3,000 snapshots, and thousands of folders renamed at once.
- Causes that recur in several shapes, with the outlook. Denied access was only simulated.

### Bugs, worst first

The first two follow NOTES.md's finer rules, but SPEC.md asks to tell accidents from causes that
recur nightly. In both the room is twice what it should be, with exit 0 and no warning.

1. **A nightly cause that gets ten times worse is said to have STOPPED.**
   - Input: 18 snapshots. Each has new small letters in Inbox/, and all earlier ones in Filed/.
     Snapshots 1 to 10 have one new letter each, and 11 to 18 have ten. Give
     `--outlook --free 100MB`.
   - Right: the filing struck on all 17 nights, and alike on all seven that are covered, so it's
     STILL AT WORK. The pace is 81.9 kB, and the room 1,220 nights.
   - Got: seven ONE-TIME events on seven nights running, all "SET ASIDE: Not expected again", a room
     of 2,441 nights, and "STOPPED: Event 1, last on 11". With nine letters in place of ten it's
     STILL AT WORK, with 1,356 nights. Making each day's letters read-only the next day, in place of
     moving them, goes wrong in the same way.
2. **A job that files a dated folder every night is never seen to recur.**
   - Input: 8 snapshots. Snapshot N has a new Inbox/day-N/scan-N.pdf of 700 kB, and
     Filed/day-K/scan-K.pdf for each K below N. Give `--outlook --free 100MB`.
   - Right: one cause that's STILL AT WORK, and "71 nights, or 142 nights if the waste stops". The
     program says just that if the files are Inbox/day-N-scan-N.pdf, without their folders.
   - Got: seven "ONE-TIME: Renamed folder" events, one a night. Half of all that was stored is "Not
     expected again", the room is 142 nights, and there's no fix. The report may fairly list each
     folder, but the forecast is wrong.
3. **A sparse file costs minutes, though it holds almost nothing.**
   - Input: three snapshots, each with its own disk.img from `truncate -s 64G`, with the snapshot's
     number written at the start. That's a virtual machine's disk as `rsync -S` keeps it, and the
     whole drive takes 28 kB.
   - Right: a report in seconds, as the copies hold 12 kB and differ in their first byte.
   - Got: the right report after 147 s. At that rate a month of them would take over 20 minutes.
4. **An unchanged file is listed as a real change, if its earlier copy couldn't be read.**
   - Input, on the simulated disk: 1/a, 1/b and 2/a are separate copies of the same contents, and
     1/a can't be read.
   - Right: 2/a is "not judged, as an earlier night couldn't be read", since nothing shows a change.
   - Got: 2/a is under "real changes", and in the NOT CHARGED block. It does name 1/a, and exit 1.

### Known gaps that could hurt, for the owner to decide

README.md or NOTES.md allows each of these, and each was seen with exit 0.

- A real change can be charged, against SPEC.md's first rule. Here v1 and v2 are two drafts, and
  semicolons part the nights. These give an unexplained duplicate: `A/f=v1; A/f=v2; A/g=v1` and
  `A/f=v1; A/f=v2; nothing; B/f=v1`. And `A/f=v1; nothing; B/f=v2; C/f=v1` gives "A/ became C/".
- A weekly filing of different files is ONE-TIME each week, and is set aside even with
  `--nights 28`, so the room is twice too long. README.md suggests that three weeks are enough.
- Files that rotate each night, as mail.0 to mail.1 and so on, are real changes. With five of them,
  four fifths of each night's cost is unchanged contents, but it's all NOT WASTE, with no event.
- Snapshots named day first (31-12-2026, 01-01-2027) are put in the wrong order with no warning, so
  a rename is reported backward. A stray folder such as logs/ is taken for the latest snapshot.
- After Clients/ is renamed Authors/, `--only Clients/Eliot` finds no needless copies. Nor does
  `--only B` if B's files are hard links to A's, however often they're stored afresh.
- A deleted client who had the blank contract and one other file "became" a new client who has just
  the blank. A file that's deleted and then restored is blamed on an incomplete night.

One slow shape seemed too contrived to count. 30,000 folders of four files go, and 30,000 of two
come, all with one logo that also stays put. Two of the old folders' other file names arrive
elsewhere. That took 154 s, and 8,000 took 9 s.

## 2027-01-09, second review, of ae86a42

The code is as it was for the review above, whose bugs weren't tried again.

### What was tried

The built program, on real hard links, where that review didn't look:

- Usual ways of running backups: weekdays only, hourly tiers, a drive that has filled, and two years
  of weekly filing. The pace was also compared with what `du` says that a night adds.
- Denied access on a real disk, to files, folders, snapshots and the drive. 4,000 random histories
  mixed it with copies that have several names, and with files that become folders. None crashed,
  hid a denied folder, charged a copy twice, or charged a first copy, a file that changed in place,
  or one whose place was hidden the night before.
- Real owners, setuid bits, a second file system, pipes, sockets, links that loop or dangle, paths
  of 6,000 bytes, folders 1,500 deep, and 1,500 named snapshots with 1,024 open files allowed. All
  were handled well.

### Bugs, worst first

Each exits with 0, and gives no warning. The first three follow NOTES.md's finer rules, but give
answers that an owner would call wrong. "The manuscripts" are 20 unchanged files of 500 kB, "the
diary" is a 4 kB file that changes in every snapshot, and each outlook has `--free 100MB`.

1. **A full copy of everything, every Monday, is "Not expected again".**
   - Input: 30 snapshots, Monday to Friday, of the manuscripts and the diary. Each Monday's shares
     nothing with Friday's, and has the same times, modes and owners. That's what a script gives if
     its `--link-dest` names yesterday's date. Give `--outlook --nights 28`.
   - Right: it struck the same files six weeks running, so it recurs, and the room is 46 nights.
     README.md says that three weeks tell a weekly job from an accident. The program does say ON AND
     OFF, STILL AT WORK and 46 nights if the Monday copies also have new times.
   - Got: a plain UNEXPLAINED group. Of the 60.6 MB stored, 60.5 MB is SET ASIDE. The room is 24,414
     nights, and the advice to check `--link-dest` isn't printed.
2. **The room leaves out the folders, which every snapshot stores afresh.**
   - Input: 8 snapshots on ext4, of the diary and 2,000 unchanged files, each in its own folder, as
     Clients/cN/bM/ms.doc. Give `--outlook`.
   - Right: `du` shows that each night adds 9.0 MB, so the drive lasts 11 nights. The report may
     fairly count only files, but the outlook says how long the drive has, and README.md's list of
     its limits doesn't have this one.
   - Got: "stored 28.7 kB", a pace of 4.1 kB, and a room of 24,414 nights.
3. **A costly accident is reported as NIGHTLY, if a tiny cause of its kind is running.**
   - Input: 10 snapshots. Each night one 4 kB letter moves from Inbox/ to Filed/. On night 5 alone,
     a 50 MB video moves from keep/ to Video/. Both old folders still hold other files.
   - Right: a ONE-TIME move of 50 MB, and then a NIGHTLY one of 4.1 kB a night. SPEC.md asks to tell
     them apart, and NOTES.md says that large accidents stay out of a small nightly cause.
   - Got: one NIGHTLY event, of "about 5.6 MB each night it strikes". The outlook does set that
     night aside.
   - Likewise with many files. One 4 kB file flips between modes 600 and 644 every night. 200 files
     of 100 kB arrive on night 5 with mode 777, and get 644 on night 6, once. That gives one NIGHTLY
     event, of "about 2.3 MB each night it strikes".
4. **Two years of weekly filing take over four minutes and 1.1 GB, on a small drive.**
   - Input: 730 snapshots, each with 20 unchanged files in Clients/. The first also has 20,000 small
     files in Inbox/, which are deleted the next day. From then on Inbox/ gets one new letter a
     night, except that every seventh night its six letters move to Filed/week-N/ and leave it
     empty. That's 21,269 copies, with 263,000 names.
   - Right: a report in seconds. It takes 1 s and 28 MB if a file Inbox/.keep is always there.
   - Got: the same waste, after 261 s and with 1.1 GB. One year takes 51 s, and half a year 9 s.

### Known gaps that could hurt, for the owner to decide

The first four follow rules that the outlook's ticket gave. All were seen with exit 0.

- **A nightly cause is STOPPED once it has filled the drive.** The manuscripts get new times on
  nights 2 to 11, and snapshots 12 to 14 hold only the diary, as if the backup ran out of space. The
  outlook says "STOPPED: Event 1, last on 11", with no fix, and 24,414 nights where the next whole
  backups would give 9. Nothing says that the last three snapshots lack nearly every file.
- **With hourly snapshots, a job that ran last night is STOPPED.** The drive has daily.6 to daily.0
  and hourly.5 to hourly.0, four hours apart. The manuscripts get new times once a day, last before
  hourly.4. The outlook says "STOPPED: Event 1, last on hourly.4", and gives room for 24,414
  snapshots, where about 60 fit. README.md warns only that the room is then in hours.
- A new nightly cause is averaged with the nights before it began. One that has cost 10.1 MB on each
  of the last three nights gets a pace of 4.3 MB, and a room of 23 nights where 9 fit.
- One stray duplicate revives a cause that was cured long ago. Sharing failed on nights 3 to 5 of
  40, and one file was duplicated on night 39. That's STILL AT WORK, and says to check
  `--link-dest`.
- With other tier names, the hint leads to a wrong order. Given Monthly.0, Weekly.1, Weekly.0,
  Daily.1 and Daily.0, it suggests `--reverse`. That takes Monthly.0 to be newer than the weekly
  ones, with no warning, and a rename is reported backward. So it is with month, week and day.
  backup.1 to backup.3, newest first, get no hint at all, and nor do 2027-Jan-31 and 2027-Feb-01.
- If just one snapshot is named, as when a pattern matches only one, its own folders are surveyed as
  snapshots: "2 snapshots, from A to B", with events between them.
