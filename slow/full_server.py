#!/usr/bin/env python3
"""Fills the built server with boards, readings, pieces and withdrawals, and times the largest questions.

It takes about three minutes, so `stet test --scripts` leaves it out. After `stet build`, run:

    top=$PWD; (cd "$(mktemp -d)" && PROGRAM=$top/tmp/main PORT=9000 "$top/slow/full_server.py")
"""
import select
import sys
import time
from itertools import islice
from pathlib import Path
from signal import SIGKILL

sys.path.insert(0, str(Path(__file__).resolve().parent.parent / "test"))
from harness import (
    CANDIDATES, HOUR, answer_on, ask, connect, expect_accepted, request, server_running,
    write_tables,
)

MAX_BOARDS = MAX_PIECES = 100_000
MAX_READINGS = 1_000_000

# The boards have the longest numbers. STOCK has to go through nearly all of them to find one.
BOARDS = range(10**9 - MAX_BOARDS, 10**9)
LONGEST = BOARDS[:32]  # These have 10,000 readings each, and make up the largest piece.
DRYING = BOARDS[32:3_032]  # These have the most visits that a curve can.
NEARLY_DRY = BOARDS[3_032:-51]  # These are dry until their last reading.
READY = BOARDS[-51:]


def readings():
    """Yields each reading's board, age in seconds and value."""
    for board in LONGEST:
        yield from ((board, index * 520, 12 + index / 500) for index in range(10_000))
    for board in DRYING:
        yield from ((board, index * 12 * HOUR, 12 + index / 6) for index in range(121))
    for board in READY:
        yield from ((board, age, 6.5) for age in (0, 24 * HOUR))
    for age, value in [(0, 12), (HOUR, 6.5), (24 * HOUR, 6.5), (25 * HOUR, 6.5)]:
        yield from ((board, age, value) for board in NEARLY_DRY)


SAVED = list(islice(readings(), MAX_READINGS))  # The last is one of a board that's nearly dry.


def fill_all_but_one_reading():
    # For the Atacama, no room is dry enough. So filling fits no curves, which is quicker.
    one_species = f"{CANDIDATES[0]} 5000 mixed dry-room"
    expect_accepted([request("BOARD", n, 1, one_species) for n in BOARDS])
    reads = [request("READ", n, age, f"{value:.1f} 20 atacama") for n, age, value in SAVED]
    expect_accepted(reads[:-1])
    species = ",".join(CANDIDATES)
    expect_accepted([request("BOARD", n, 0, f"{species} 5000 mixed dry-room") for n in BOARDS])
    assert ask("PIECE", 0, 0, f"brasilia {','.join(map(str, LONGEST))}") == "OK"
    expect_accepted([request("PIECE", n, 0, "brasilia -") for n in range(1, MAX_PIECES)])


def ask_in_time(*parts):
    began = time.monotonic()
    answer = ask(*parts)
    seconds = time.monotonic() - began
    print(f"{parts[0]} took {seconds:.3f} s")
    assert seconds < 5
    return answer


def ask_largest_questions():
    assert ask("BOARD", 0, 0, f"{CANDIDATES[0]} 200 flat dry-room") == "ERR full"
    assert ask("READ", LONGEST[0], 1, "8 20 brasilia") == "ERR full"
    assert ask("PIECE", MAX_PIECES, 0, "brasilia -") == "ERR full"
    assert ask("PIECE", 1, -1, f"brasilia {LONGEST[-1]}") == "ERR taken"

    status = ask_in_time("STATUS", LONGEST[0], 0, "brasilia")
    assert status.startswith("DRYING ") and " readings=10000 " in status, status
    check = ask_in_time("CHECK", 0, 0)
    assert check.split()[:2] == status.split()[:2], check
    assert check.endswith(" boards=" + ",".join(f"{n}:DRYING" for n in LONGEST)), check
    stock = ask_in_time("STOCK", 0, 0, "brasilia")
    assert stock == f"FREE {','.join(map(str, READY[:50]))} next={READY[50]}", stock


def measure_during_stock():
    """A meter doesn't have to wait until STOCK has been answered."""
    with connect() as office:
        office.send(request("STOCK", 0, 0, "brasilia").encode())
        assert ask("READ", READY[0], 0, "6.5 20 brasilia").startswith("READY ")
        assert not select.select([office], [], [], 0)[0], "STOCK held up a reading"
        assert answer_on(office).startswith("FREE ")


def take_the_last_room():
    """No board can be measured now, so none is ready."""
    assert ask("STATUS", READY[0], 0, "brasilia").startswith("READY ")
    number, age, value = SAVED[-1]
    assert ask("READ", number, age, f"{value:.1f} 20 brasilia").startswith("MEASURE-AGAIN ")
    assert ask("READ", READY[0], 1, "30 20 brasilia") == "ERR full"
    assert ask_in_time("STATUS", READY[0], 0, "brasilia").startswith("DUE limit=")
    assert ask_in_time("STATUS", LONGEST[0], 0, "brasilia").startswith("DRYING ")
    assert ask_in_time("STOCK", 0, 0, "brasilia") == "FREE -"


def withdraw_every_reading():
    expect_accepted([request("WITHDRAW", n, age) for n, age, _ in SAVED])


def ask_without_readings():
    assert ask_in_time("WITHDRAW", LONGEST[0], 0) == "OK"
    assert ask_in_time("STATUS", LONGEST[0], 0, "brasilia") == "DUE readings=0"
    assert ask_in_time("CHECK", 0, 0) == "DUE boards=" + ",".join(f"{n}:DUE" for n in LONGEST)
    assert ask_in_time("STOCK", 0, 0, "brasilia") == "FREE -"


write_tables()

with server_running(stop=SIGKILL):
    fill_all_but_one_reading()
    ask_largest_questions()

with server_running(stop=SIGKILL):
    ask_largest_questions()
    measure_during_stock()
    take_the_last_room()
    withdraw_every_reading()

with server_running(stop=SIGKILL):
    ask_without_readings()
