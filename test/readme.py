#!/usr/bin/env python3
"""Runs README.md's example with the built program, $PROGRAM, and checks that it prints as shown."""
import os
import re
import subprocess
from pathlib import Path

readme = (Path(__file__).parent.parent / "README.md").read_text()
make_and_survey, forecast = re.findall(r"```sh\n(.*?)```", readme, re.S)
report, outlook = re.findall(r"```text\n(.*?)```", readme, re.S)


def run(commands):
    script = f'unshared() {{ "$PROGRAM" "$@"; }}\n{commands}'
    return subprocess.check_output(["sh", "-ec", script], text=True)


printed = run(make_and_survey)
if os.stat("backups/night-1/letter.doc").st_blocks * 512 != 4096:
    Path(os.environ["SKIP_FILE"]).write_text("the example's sizes are for blocks of 4,096 bytes")
else:
    assert printed == report, printed
    printed = run(forecast)
    assert printed == f"{report}\n{outlook}", printed
