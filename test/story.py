#!/usr/bin/env python3
"""Backs up an agent's files for a month, with real hard links, and stages one mishap of each kind.

The backup notes each copy that it stores, and the story says which event must be charged for it.
The built program, $PROGRAM, has to find just those events, with just those copies.
"""
import os
import random
import re
import subprocess
from dataclasses import replace

from staging import Drive, File

DAY = 86_400
UNDONE = ["2026-12-07/Clients/Woolf/draft-0.doc", "2026-12-12/Archive/Austen/draft-7.doc"]
rng = random.Random(1)


def written(night, size):
    return File(rng.randbytes(size), 1_796_000_000 + night * DAY + rng.randrange(DAY // 2))


def change(files, folder, how):
    for path in files:
        if path.startswith(folder):
            files[path] = how(files[path])


def stage_month():
    """Returns the copies that each event should be charged for, by the event's title."""
    files = {"Inbox/query-0.doc": written(0, 90_000), "Office/diary.txt": written(0, 5000)}
    for client in ["Austen", "Bronte", "Eliot", "Woolf"]:
        for n in range(8):
            files[f"Clients/{client}/draft-{n}.doc"] = written(0, rng.randrange(20_000, 400_000))
    first_draft = files["Clients/Woolf/draft-0.doc"]

    expected, drive = {}, Drive("drive")
    for night in range(1, 29):
        name, title = f"2026-12-{night:02}", None

        # Every day the diary gets new words, and an indexer touches everything in the inbox.
        files["Office/diary.txt"] = written(night, 5000)
        real_changes = {"Office/diary.txt"}
        touched = written(night, 0).time
        change(files, "Inbox/", lambda file: replace(file, time=touched))
        if night % 9 == 0:
            files[f"Inbox/query-{night}.doc"] = written(night, 90_000)
            real_changes.add(f"Inbox/query-{night}.doc")

        if night == 4:
            title = "ONE-TIME: Shifted times, as by a time zone or summer time"
            change(files, "", lambda file: replace(file, time=file.time - 3600))
        elif night in (6, 7):  # An edit, which is then undone.
            undone = replace(first_draft, time=touched)
            files["Clients/Woolf/draft-0.doc"] = written(night, 30_000) if night == 6 else undone
            real_changes.add("Clients/Woolf/draft-0.doc")
        elif night == 8:
            title = "ONE-TIME: Changed modes"
            change(files, "Clients/Bronte/", lambda file: replace(file, mode=0o600))
        elif night == 11:  # Another edit, which is undone as its folder is renamed.
            last_draft = files["Clients/Austen/draft-7.doc"]
            files["Clients/Austen/draft-7.doc"] = written(night, len(last_draft.contents))
            real_changes.add("Clients/Austen/draft-7.doc")
        elif night == 12:
            files["Clients/Austen/draft-7.doc"] = replace(last_draft, time=touched)
            real_changes.add("Archive/Austen/draft-7.doc")
            title = "ONE-TIME: Renamed folder"
            files = {p.replace("Clients/Austen", "Archive/Austen"): f for p, f in files.items()}
        elif night == 17:
            title = "ONE-TIME: Incomplete previous night"
        elif night == 20:
            title = "UNEXPLAINED"
            files["Office/for the publisher.doc"] = files["Clients/Eliot/draft-1.doc"]

        tonight = dict(files)
        if night == 16:
            tonight = {p: f for p, f in files.items() if not re.match("Clients/[EW]", p)}
        for path in drive.back_up(name, tonight):
            if night == 1 or path in real_changes:
                continue
            blamed = "NIGHTLY: Shifted times" if path.startswith("Inbox/") else title
            cost = os.stat(f"drive/{name}/{path}").st_blocks * 512
            expected.setdefault(blamed, []).append((cost, f"{name}/{path}"))
    return expected


def blocks_of(report):
    """Returns each block's title, with the costs and paths of its copies."""
    found = []
    for line in report.splitlines():
        if heading := re.fullmatch(r"\d+\. (.*)", line):
            found.append((heading[1], []))
        elif line.startswith("NOT CHARGED"):
            found.append(("NOT CHARGED", []))
        elif copy := re.fullmatch(r"   copy   (\d+) (.*)", line):
            found[-1][1].append((int(copy[1]), copy[2]))
    return found


expected = stage_month()
report = subprocess.check_output([os.environ["PROGRAM"], "--copies", "drive"], text=True)
found = blocks_of(report)
title, changes = found.pop()
assert (title, [path for _, path in changes]) == ("NOT CHARGED", UNDONE), report

ranked = sorted(expected.items(), key=lambda event: -sum(cost for cost, _ in event[1]))
assert len(ranked) == 6, ranked
assert [(title, sorted(copies)) for title, copies in found] == [
    (title, sorted(copies)) for title, copies in ranked
], report

# A folder's report has the story's copies from that folder, ranked by what they cost there.
for folder in ["Clients/", "Clients/Bronte/", "Archive/Austen/", "Inbox/", "Office/"]:
    staged = []
    for title, copies in [*expected.items(), ("NOT CHARGED", changes)]:
        inside = sorted(copy for copy in copies if copy[1].split("/", 1)[1].startswith(folder))
        if inside:
            staged.append((title, inside))
    staged.sort(key=lambda block: (block[0] == "NOT CHARGED", -sum(cost for cost, _ in block[1])))
    part = subprocess.check_output(
        [os.environ["PROGRAM"], "--copies", "--only", folder, "drive"], text=True
    )
    assert [(title, sorted(copies)) for title, copies in blocks_of(part)] == staged, part

# Of the last seven nights' copies, only the indexer's are waste. Night 27's new query is a large
# night for the diary, so it's set aside.
whole = subprocess.check_output(
    [os.environ["PROGRAM"], "--copies", "--outlook", "--free", "1GB", "drive"], text=True
)
assert whole.startswith(report + "\nOUTLOOK: 7 nights, from 2026-12-22 to 2026-12-28\n"), whole
summary, *blocks = whole[len(report) + 1 :].split("\n\n")
listed = {block.splitlines()[0]: re.findall(r"   copy   \d+ (.*)", block) for block in blocks}
touched = sorted(path for _, path in expected["NIGHTLY: Shifted times"] if path > "2026-12-22")
number = [title for title, _ in found].index("NIGHTLY: Shifted times") + 1
diaries = [f"2026-12-{night}/Office/diary.txt" for night in (22, 23, 24, 25, 26, 28)]
large_night = ["2026-12-27/Inbox/query-27.doc", "2026-12-27/Office/diary.txt"]
assert list(listed.items()) == [
    (f"STILL AT WORK: Event {number}", touched),
    ("NOT WASTE: New and changed files", diaries),
    ("SET ASIDE: Not expected again", large_night),
], whole


def pace(paths, nights):
    return -(-sum(os.stat(f"drive/{path}").st_blocks * 512 for path in paths) // nights)


room, cured = 10**9 // (pace(touched, 7) + pace(diaries, 6)), 10**9 // pace(diaries, 6)
assert summary.endswith(f"room   {room:,} nights, or {cured:,} nights if the waste stops"), whole
