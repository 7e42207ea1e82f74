# Reviews

## 2027-01-09, of 792a394

### What was tried

The built program, on real hard links made as `rsync -a --link-dest` would make them:

- 20,000 random histories of edits, undone edits, moves, twins and incomplete nights, against what
  really happened to each file. None crashed, and `--only` always agreed with the whole report. In
  them 15 real changes were charged and 18 needless copies weren't. The smallest 21 were read, and
  seem to follow NOTES.md's rules for files that are hard to follow. See the known gaps below.
- Odd values of `--only`, `--nights` and `--free`, names that aren't UTF-8 or hold escapes, the most
  distant times, a linked drive, one snapshot inside another, a full or closed output, a file cut
  short or replaced while it was read, 3,000 snapshots, and thousands of folders renamed at once.
- Causes that recur in several shapes, with the outlook. Denied access was only simulated.

### Bugs, worst first

The first two follow NOTES.md's finer rules, but SPEC.md asks to tell accidents from causes that
recur nightly. In both the room is twice what it should be, with exit 0 and no warning.

1. **A nightly cause that gets ten times worse is said to have STOPPED.**
   - Input: 18 snapshots. Each has new small letters in Inbox/, and all earlier ones in Filed/.
     Snapshots 1 to 10 have one new letter each, and 11 to 18 have ten. Give
     `--outlook --free 100MB`.
   - Right: the filing struck on all 17 nights, and alike on all seven that are covered, so it's
     STILL AT WORK. The pace is 81.9 kB, and the room 1,220 nights.
   - Got: seven ONE-TIME events on seven nights running, all "SET ASIDE: Not expected again", a room
     of 2,441 nights, and "STOPPED: Event 1, last on 11". With nine letters in place of ten it's
     STILL AT WORK, with 1,356 nights. Making each day's letters read-only the next day, in place of
     moving them, goes wrong in the same way.
2. **A job that files a dated folder every night is never seen to recur.**
   - Input: 8 snapshots. Snapshot N has a new Inbox/day-N/scan-N.pdf of 700 kB, and
     Filed/day-K/scan-K.pdf for each K below N. Give `--outlook --free 100MB`.
   - Right: one cause that's STILL AT WORK, and "71 nights, or 142 nights if the waste stops". The
     program says just that if the files are Inbox/day-N-scan-N.pdf, without their folders.
   - Got: seven "ONE-TIME: Renamed folder" events, one a night. Half of all that was stored is "Not
     expected again", the room is 142 nights, and there's no fix. The report may fairly list each
     folder, but the forecast is wrong.
3. **A sparse file costs minutes, though it holds almost nothing.**
   - Input: three snapshots, each with its own disk.img from `truncate -s 64G`, with the snapshot's
     number written at the start. That's a virtual machine's disk as `rsync -S` keeps it, and the
     whole drive takes 28 kB.
   - Right: a report in seconds, as the copies hold 12 kB and differ in their first byte.
   - Got: the right report after 147 s. At that rate a month of them would take over 20 minutes.
4. **An unchanged file is listed as a real change, if its earlier copy couldn't be read.**
   - Input, on the simulated disk: 1/a, 1/b and 2/a are separate copies of the same contents, and
     1/a can't be read.
   - Right: 2/a is "not judged, as an earlier night couldn't be read", since nothing shows a change.
   - Got: 2/a is under "real changes", and in the NOT CHARGED block. It does name 1/a, and exit 1.

### Known gaps that could hurt, for the owner to decide

README.md or NOTES.md allows each of these, and each was seen with exit 0.

- A real change can be charged, against SPEC.md's first rule. Here v1 and v2 are two drafts, and
  semicolons part the nights. These give an unexplained duplicate: `A/f=v1; A/f=v2; A/g=v1` and
  `A/f=v1; A/f=v2; nothing; B/f=v1`. And `A/f=v1; nothing; B/f=v2; C/f=v1` gives "A/ became C/".
- A weekly filing of different files is ONE-TIME each week, and is set aside even with
  `--nights 28`, so the room is twice too long. README.md suggests that three weeks are enough.
- Files that rotate each night, as mail.0 to mail.1 and so on, are real changes. With five of them,
  four fifths of each night's cost is unchanged contents, but it's all NOT WASTE, with no event.
- Snapshots named day first (31-12-2026, 01-01-2027) are put in the wrong order with no warning, so
  a rename is reported backward. A stray folder such as logs/ is taken for the latest snapshot.
- After Clients/ is renamed Authors/, `--only Clients/Eliot` finds no needless copies. Nor does
  `--only B` if B's files are hard links to A's, however often they're stored afresh.
- A deleted client who had the blank contract and one other file "became" a new client who has just
  the blank. A file that's deleted and then restored is blamed on an incomplete night.

One slow shape seemed too contrived to count. 30,000 folders of four files go, and 30,000 of two
come, all with one logo that also stays put. Two of the old folders' other file names arrive
elsewhere. That took 154 s, and 8,000 took 9 s.
