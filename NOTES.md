# Notes

## Open questions about the spec

- **Is it waste when a file changes to contents that are already stored,** as when an edit is
  undone? It's identical contents taking new space, but it's also a real change. We let the real
  change win: the copy is never charged, and the summary gives its space on a line of its own. That
  also lets off a file that was renamed over another, and one that the night before held cut short.
- **Is a duplicate under a new name needless,** when the original is still there? We say yes, since
  it's neither a first copy nor a change. No sharing broke, so it goes in the unexplained group.
- **A changed owner** breaks sharing just as a changed mode does, but the spec doesn't list it. We
  report it as a cause, and not as unexplained.

## Rules that must always hold

1. A real change of contents is never counted as waste.
2. The first stored copy of any contents is never charged.
3. Every needless copy is charged to exactly one event, however many names and nights share it, so
   the events add up to the waste.
4. An event is blamed only for a difference that the snapshots show. The rest is unexplained.
5. The costliest event comes first, and an accident on one night is never called nightly.
6. The survey never changes the backups.
7. What couldn't be read is reported, and is never taken for waste or for an incomplete night.
