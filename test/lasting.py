#!/usr/bin/env python3
"""Stages causes that last, and accidents beside them, at full size and with real hard links.

The built program, $PROGRAM, has to tell them apart, and give the room that the lasting ones leave.
"""
import os
import re
import subprocess

from staging import Drive, File

FREE = 100_000_000


def padded(text, size=100, time=0, mode=0o644):
    return File(text.encode(), time, mode, padded_to=size)


def stage(folder, nights, unshared=()):
    """Backs up each night's files, from n1 on. Nothing is linked on the `unshared` nights."""
    drive = Drive(folder)
    for night, files in enumerate(nights, 1):
        drive.back_up(f"n{night}", files, may_link=night not in unshared)


def check(drive, titles, pace, *options):
    """Checks the events' titles, and the room if there's a pace. Returns the report."""
    command = [os.environ["PROGRAM"], drive, "--outlook", "--free", str(FREE), *options]
    report = subprocess.check_output(command, text=True)
    assert re.findall(r"^\d+\. (.*)", report, re.M) == titles, report
    assert "STILL AT WORK" in report and "STOPPED" not in report, report
    if pace:
        assert f"   room   {int(FREE // pace):,} nights, or " in report, report
    return report


def cost(path):
    return os.stat(path).st_blocks * 512


def diary(night):
    return {"Inbox/diary": padded(f"diary {night}")}


def books(time=0):
    return {f"Books/{n}": padded(f"book {n}", 500_000, time) for n in range(20)}


# The drive fills, so the last three snapshots hold only the diary.
stage("full", [diary(n) | (books(n * 86_400) if n <= 11 else {}) for n in range(1, 15)])
page, shelf = cost("full/n1/Inbox/diary"), 20 * cost("full/n1/Books/0")
report = check("full", ["NIGHTLY: Shifted times"], shelf * 4 / 7 + page)
unsure = "UNSURE: Event 1, last on n11, but most of those files are missing from n14"
assert report.endswith(f"\n\n{unsure}\n"), report

# Each Monday's snapshot shares nothing with Friday's.
stage("mondays", [diary(n) | books() for n in range(1, 31)], unshared=range(1, 31, 5))
check("mondays", ["UNEXPLAINED, ON AND OFF"], shelf * 5 / 28 + page, "--nights", "28")


def letters(night, counts, fresh, older):
    """Returns the letters so far. `fresh` and `older` give the folder and mode of each."""
    files = {"Inbox/.keep": padded("keep")}
    for day, count in enumerate(counts[:night], 1):
        folder, mode = fresh if day == night else older
        files |= {f"{folder}/{day}-{n}": padded(f"{day} {n}", mode=mode) for n in range(count)}
    return files


# One letter a day becomes ten, and each is filed or made read-only on the next.
INBOX, FILED, LOCKED = ("Inbox", 0o644), ("Filed", 0o644), ("Inbox", 0o444)
RENAMES, MODES = "NIGHTLY: Renamed folders or files", "NIGHTLY: Changed modes"
for drive, older, title in [("filed", FILED, RENAMES), ("locked", LOCKED, MODES)]:
    stage(drive, [letters(n, [1] * 10 + [10] * 8, INBOX, older) for n in range(1, 19)])
    check(drive, [title], 20 * page)


def scans(night):
    return {
        f"{'Inbox' if day == night else 'Filed'}/day-{day}/scan": padded(f"scan {day}", 700_000)
        for day in range(1, night + 1)
    }


# A dated folder is filed every night.
stage("dated", [scans(n) for n in range(1, 9)])
check("dated", [RENAMES], 2 * cost("dated/n1/Inbox/day-1/scan"))


def with_video(night):
    video = {"Inbox/video" if night < 5 else "Video/video": padded("video", 50_000_000)}
    return letters(night, [1] * 10, INBOX, FILED) | video


def with_photos(night):
    flag = {"flag": padded("flag", mode=0o600 if night % 2 else 0o644)}
    mode = 0o777 if night == 5 else 0o644
    photos = {f"Photos/{n}": padded(f"photo {n}", 100_000, mode=mode) for n in range(200)}
    return diary(night) | flag | (photos if night >= 5 else {})


# A costly accident falls among the nights of a tiny cause of its kind.
stage("video", [with_video(n) for n in range(1, 11)])
report = check("video", ["ONE-TIME: Renamed or moved files", RENAMES], None)
assert " in 2 copies\n   when   n5\n" in report, report
stage("photos", [with_photos(n) for n in range(1, 11)])
report = check("photos", ["ONE-TIME: Changed modes", MODES], None)
assert " in 200 copies\n   when   n6\n" in report, report
