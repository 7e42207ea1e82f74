#!/usr/bin/env python3
"""Runs the built program, $PROGRAM, on the shapes that would make a careless survey slow or stuck:
many identical files in a folder that's renamed nightly, a path longer than the system allows in one
call, and many clients who go on the night that as many come, all with one blank contract. For a
timing, pass a number of files and a number of nights.
"""
import os
import subprocess
import sys

files, nights = map(int, sys.argv[1:] or (4000, 10))

for night in range(nights):
    for n in range(files):
        is_twin = n % 4 == 0
        folder = f"export-{night}/{n // 100}" if is_twin else f"steady/{n // 100}"
        if n % 100 < 2:
            os.makedirs(f"drive/{night}/{folder}")
        path = f"drive/{night}/{folder}/{n}"
        if night > 0 and not is_twin:
            os.link(f"drive/{night - 1}/{folder}/{n}", path)
        else:
            with open(path, "w") as out:
                out.write("the same" if is_twin else f"{n:08}")

top = os.getcwd()
for night in range(2):
    os.chdir(f"{top}/drive/{night}")
    for _ in range(30):
        os.mkdir("d" * 200)
        os.chdir("d" * 200)
    with open("deep", "w") as out:
        out.write("far down")
    os.utime("deep", (night * 3600, night * 3600))
os.chdir(top)

report = subprocess.check_output([os.environ["PROGRAM"], "drive"], text=True, timeout=120)
twins = files // 4
assert "1. NIGHTLY: Renamed folders or files" in report, report
assert f" in {twins * (nights - 1):,} copies" in report, report
assert "2. UNEXPLAINED" in report and f" in {twins - 1:,} copies" in report, report
assert "3. ONE-TIME: Shifted times" in report, report

command = [os.environ["PROGRAM"], "drive", "--outlook", "--nights", str(nights)]
whole = subprocess.check_output(command, text=True, timeout=120)
assert whole.startswith(report), whole
outlook = whole[len(report) :]
assert f" in {twins * (nights - 1) + 1:,} copies\n   pace" in outlook, outlook
assert "STILL AT WORK: Event 1" in outlook and outlook.endswith("/deep\n"), outlook

command = [os.environ["PROGRAM"], "drive", "--only"]
at_top = subprocess.check_output(command + ["."], text=True, timeout=120)
assert at_top == report.replace("\n", ", in ./ only\n", 1), at_top
part = subprocess.check_output(command + ["export-1"], text=True, timeout=120)
assert "1. NIGHTLY on the whole drive: Renamed folders or files" in part, part
assert "\n2. " not in part, part
assert f" {twins:,} copies  in all" in part, part

agency = {"1/Forms/contract": "blank"}
for n in range(files // 4):
    agency |= {f"1/old-{n}/contract": "blank", f"2/new-{n}/contract": "blank"}
    agency |= {f"1/old-{n}/draft-{draft}": f"{n} {draft}" for draft in range(3)}
agency["2/Forms/contract"] = "blank"
for path, contents in agency.items():
    os.makedirs(os.path.dirname(f"agency/{path}"), exist_ok=True)
    with open(f"agency/{path}", "w") as out:
        out.write(contents)

report = subprocess.check_output([os.environ["PROGRAM"], "agency"], text=True, timeout=120)
assert "1. UNEXPLAINED" in report and f" in {files // 4 * 2:,} copies" in report, report
assert "Renamed" not in report, report
