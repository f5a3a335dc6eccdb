"""What the scripts here and in slow/ share: writing tables, running the built server and asking it.

Each script starts in an empty folder, with PROGRAM and PORT set. The test runner sees to that.
"""
import os
import re
import signal
import socket
import subprocess
import time
from contextlib import contextmanager
from pathlib import Path

HOUR = 3_600
DAY = 24 * HOUR
NOW = int(time.time())
TOP = Path.cwd()
PROJECT = Path(__file__).resolve().parent.parent
ADDRESS = ("127.0.0.1", int(os.environ["PORT"]))
CANDIDATES = [f"{n:02}".ljust(40, "x") for n in range(16)]  # The most, with the longest names.

# The first candidate is as wet as it reads, and each of the others a tenth wetter than the last.
TABLES = {
    "species": ["name,percent_per_degree,fiber_saturation,radial,tangential"]
    + [f"{name},0.75,28,4,8" for name in CANDIDATES]
    + ["jatoba,0.75,23,4,8"],
    "corrections": ["species,reading,moisture"]
    + [f"{name},{r},{r + n / 10}" for n, name in enumerate(CANDIDATES) for r in range(6, 31)]
    + ["jatoba,9,8.2"],
    "rooms": ["name,celsius,humidity", "dry-room,26,33"],
    "destinations": ["name,celsius,humidity", "brasilia,26,33", "atacama,26,10"],
}


def readme_blocks(heading):
    """Returns the indented blocks in a section of README.md."""
    readme = (PROJECT / "README.md").read_text()
    section = readme.split(f"## {heading}\n")[1].split("\n## ")[0]
    return re.findall(r"^    .*\n(?:\n?    .*\n)*", section, re.MULTILINE)


def write_tables():
    (TOP / "tables").mkdir()
    for name, lines in TABLES.items():
        (TOP / f"tables/{name}.csv").write_text("\n".join(lines) + "\n")


@contextmanager
def server_running(data="data", stop=signal.SIGTERM):
    """Unless `stop` is SIGKILL, the server has to stop cleanly at the end."""
    options = ["--listen", "%s:%d" % ADDRESS, "--tables", TOP / "tables", "--data", data]
    server = subprocess.Popen([os.environ["PROGRAM"], *options], stdout=subprocess.PIPE, text=True)
    try:
        assert server.stdout.readline().startswith("listening on "), "the server didn't start"
        yield
        server.send_signal(stop)
        assert stop == signal.SIGKILL or server.wait(20) == 0, "the server didn't stop cleanly"
    finally:
        server.kill()
        server.wait()


def request(command, number, age, fields=""):
    """Returns a request whose time is `age` seconds before the script began."""
    at = time.strftime("%Y-%m-%dT%H:%M:%SZ", time.gmtime(NOW - age))
    return f"{command} {number} {at} {fields}".rstrip()


def connect():
    meter = socket.socket(type=socket.SOCK_DGRAM)
    meter.settimeout(60)
    meter.connect(ADDRESS)
    return meter


def answer_on(meter):
    """Returns the next reply without its number and time."""
    return meter.recv(2_000).decode().rstrip().split(" ", 2)[2]


def ask_all(requests, at_once=60):
    """Returns the answers as they arrive. Few enough wait at once that no datagram is dropped."""
    answers = []
    with connect() as meter:
        for index in range(len(requests) + at_once):
            if index >= at_once:
                answers.append(answer_on(meter))
            if index < len(requests):
                meter.send(requests[index].encode())
    return answers


def ask(command, number, age, fields=""):
    [answer] = ask_all([request(command, number, age, fields)])
    return answer


def expect_accepted(requests):
    for answer in ask_all(requests):
        assert not answer.startswith(("ERR", "RETRY")), answer
