#!/usr/bin/env python3
"""Backs up and restores the built server's data, by the very commands that README.md shows.

The test runner starts this in an empty folder, and sets PROGRAM and PORT.
"""
import os
import re
import shutil
import signal
import socket
import subprocess
import time
from contextlib import contextmanager
from pathlib import Path

ADDRESS = ("127.0.0.1", int(os.environ["PORT"]))
BEGAN = int(time.time()) - 10 * 86_400
TABLES = {
    "species": "name,percent_per_degree,fiber_saturation,radial,tangential\nipe,0.75,25,6,8\n",
    "corrections": "species,reading,moisture\nipe,10,10\n",
    "rooms": "name,celsius,humidity\ndry-room,26,33\n",
    "destinations": "name,celsius,humidity\nbrasilia,26,33\n",
}

readme = (Path(__file__).resolve().parent.parent / "README.md").read_text()
section = readme.split("## Backing up\n")[1].split("\n## ")[0]
BACK_UP, RESTORE = re.findall(r"(?:^    .*\n)+", section, re.MULTILINE)


@contextmanager
def server_running(stop=signal.SIGTERM):
    options = ["--listen", "%s:%d" % ADDRESS, "--tables", "tables", "--data", "data"]
    server = subprocess.Popen([os.environ["PROGRAM"], *options], stdout=subprocess.PIPE, text=True)
    try:
        assert server.stdout.readline().startswith("listening on "), "the server didn't start"
        yield
        server.send_signal(stop)
        assert server.wait(20) == 0, "the server didn't stop cleanly"
    finally:
        server.kill()


def ask(command, day, fields):
    at = time.strftime("%Y-%m-%dT%H:%M:%SZ", time.gmtime(BEGAN + day * 86_400))
    with socket.socket(type=socket.SOCK_DGRAM) as meter:
        meter.settimeout(30)
        meter.sendto(f"{command} 1 {at} {fields}".encode(), ADDRESS)
        return meter.recv(2_000).decode().rstrip().split(" ", 2)[2]


def measure(day):
    return ask("READ", day, "8 20 brasilia")


def succeeds(commands, backup=""):
    shell = subprocess.run(["bash", "-c", commands], env={**os.environ, "backup": str(backup)})
    return shell.returncode == 0


Path("tables").mkdir()
for name, contents in TABLES.items():
    Path(f"tables/{name}.csv").write_text(contents)

with server_running(stop=signal.SIGINT):
    assert ask("BOARD", 0, "ipe 200 flat dry-room") == "OK"
    measure(0)
    backed_up = measure(1)
    assert backed_up.startswith("READY ") and backed_up.endswith(" readings=2"), backed_up

assert succeeds(BACK_UP)
[backup] = Path().glob("backup-*.tar.gz")
with server_running():
    assert measure(2).endswith(" readings=3")

Path("cut-short.tar.gz").write_bytes(backup.read_bytes()[:-20])
assert not succeeds(RESTORE, "cut-short.tar.gz")
with server_running():
    assert measure(1).endswith(" readings=3"), "a damaged backup changed the data"

assert succeeds(RESTORE, backup)
with server_running():
    assert measure(1) == backed_up, "the restored data isn't what was backed up"

[set_aside] = Path().glob("data-before-*")
shutil.rmtree("data")
set_aside.rename("data")
with server_running():
    assert measure(1).endswith(" readings=3"), "the data from before the restore wasn't kept"

shutil.rmtree("data")
assert succeeds(RESTORE, backup)
with server_running():
    assert measure(1) == backed_up, "a lost folder wasn't restored"
