# unshared

Finds out why hard-linked backup snapshots stopped sharing. It follows each file from night to
night, finds where unchanged contents were stored afresh, and charges each needless copy to one
event: shifted times, changed modes or owners, a renamed folder, an incomplete previous night, or
else the unexplained group. It ranks those by cost, and marks each as one-time, nightly, or on and
off. It only reads the backups.

## Running it

Build it with `stet build`, which writes tmp/main, and install that as `unshared`. Then, on Linux:

    unshared backups                  # each folder in backups is a snapshot, ordered by name
    unshared backups --copies         # also list every needless copy, with its cost in bytes
    unshared backups --reverse        # the first name is the newest, as with daily.0
    unshared backups/2026-12-0[345]   # just these snapshots, oldest first

A report begins like this:

    28 snapshots, from 2026-12-01 to 2026-12-28

      7.3 MB   65 copies  first copies of their contents
    344.1 kB      1 copy  real changes, to contents that were already stored
     18.9 MB  122 copies  needless
     26.6 MB  188 copies  in all

    1. ONE-TIME: Shifted times, as by a time zone or summer time
       cost   6.7 MB in 32 copies
       when   2026-12-04
       what   60 minutes earlier
       where  Clients/Woolf/ (2.0 MB)
              Clients/Bronte/ (1.9 MB)
              Clients/Eliot/ (1.7 MB)
              and 1 more (1.1 MB)

    2. NIGHTLY: Shifted times
       cost   5.1 MB in 57 copies, about 190.2 kB each night it strikes
       when   27 of 28 nights, from 2026-12-02 to 2026-12-28 (the latest)

It exits with 0 after a full survey, whatever it found. It exits with 1 if parts couldn't be read,
which it lists on standard error, and with 2 if it couldn't make a survey or print it. Run it when
no backup is under way. NOTES.md has the finer rules.

A file is read only if another has the same size, and only once however many snapshots share it.
Sixty nights of 40,000 small files, in 630,000 stored copies, took 11 s and 580 MB from a warm cache.

## What's proved, and what's tested

The proofs start from the files as they were read, with equal contents already recognized.

- A copy isn't charged if any of its names held other contents the night before.
- The first copy of any contents is never charged, and every copy is judged just once.
- A later copy of contents that aren't empty is charged, for just the space that it takes, unless
  its past shows a change or couldn't be read. A time, mode or owner is blamed only if it differs
  from the copy before, and an incomplete night only if the file came back with all three the same.
  Working out that past across renames, missing nights and unreadable folders is only tested.
- Each charge is in exactly one event, the events add up to the waste, and the costliest is first.

Only tested, with examples, a slow model, and a staged month of backups on a real disk: reading the
disk, recognizing equal contents (by SHA-256), the order of the snapshots, finding renames, telling
accidents from causes that recur, and the report's text.

Checked at run time: the program is allowed to read what its command line names, and to write no
file at all.
