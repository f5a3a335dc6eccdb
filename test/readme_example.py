#!/usr/bin/env python3
"""Runs README.md's first example on the sample tables, and expects the answers that it shows."""
import re
import shutil
import subprocess

from harness import ADDRESS, PROJECT, readme_blocks, server_running

_, METER, ANSWERS = readme_blocks("Trying it")


def without_dates(answers):
    return re.sub(r"\d{4}-\d\d-\d\d", "DATE", answers).split()


shutil.copytree(PROJECT / "tables", "tables")
with server_running():
    commands = METER.replace("/9000", f"/{ADDRESS[1]}")
    printed = subprocess.check_output(["bash", "-c", commands], text=True, timeout=60)
assert without_dates(printed) == without_dates(ANSWERS), printed
