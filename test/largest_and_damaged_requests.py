#!/usr/bin/env python3
"""Sends the built server its largest inputs and damaged requests, and kills it in between."""
import random
from signal import SIGKILL

from harness import (
    CANDIDATES, DAY, ask, ask_all, connect, expect_accepted, request, server_running, write_tables,
)

MAX_READINGS = 10_000
OLDEST = 360 * DAY
UNKNOWN_SPECIES = f"{','.join(CANDIDATES)} 5000 mixed dry-room"


def age_of(index):
    return OLDEST - index * 3_000


def reading(index):
    """Returns the parts of one of board 1's readings, which follow a drying curve."""
    value = 8 + 32 * 0.5 ** (index / 3_000)
    return "READ", 1, age_of(index), f"{value:.1f} 20 brasilia"


NEWEST_READING = reading(MAX_READINGS - 1)


def fill_history():
    """Returns the answer to the last reading."""
    # It's filled as one species, which is quicker.
    assert ask("BOARD", 1, OLDEST, f"{CANDIDATES[0]} 5000 mixed dry-room") == "OK"
    order = list(range(MAX_READINGS))
    random.shuffle(order)
    expect_accepted([request(*reading(index)) for index in order])

    assert ask("BOARD", 1, OLDEST - 1, UNKNOWN_SPECIES) == "OK"
    assert ask(*reading(MAX_READINGS)) == "ERR full"
    answer = ask(*NEWEST_READING)
    assert answer.startswith("DRYING ready=") and answer.endswith(" readings=10000"), answer
    return answer


def plan_largest_piece(last_answer):
    """Returns the answer to CHECK. Board 1 has the longest history, and the others are ready."""
    status = ask("STATUS", 1, OLDEST, "brasilia")
    assert status.split(" limit=")[1].startswith(last_answer.split(" limit=")[1] + " measured=")

    others = range(10**9 - 31, 10**9)
    for number in others:
        assert ask("BOARD", number, OLDEST, UNKNOWN_SPECIES) == "OK"
        expect_accepted([request("READ", number, age, "6 20 brasilia") for age in (2 * DAY, DAY)])

    numbers = ",".join(map(str, others))
    assert ask("STOCK", 0, OLDEST, "brasilia") == f"FREE {numbers}"
    assert ask("PIECE", 999_999_999, OLDEST, f"brasilia {numbers},1") == "OK"
    answer = ask("CHECK", 999_999_999, OLDEST)
    assert answer.endswith(" boards=1:DRYING," + ",".join(f"{n}:READY" for n in others)), answer
    return answer


def withdraw_all(indexes):
    answers = ask_all([request("WITHDRAW", 1, age_of(index)) for index in indexes])
    assert set(answers) == {"OK"}, set(answers)


def send_damaged_requests():
    """Each request gets a reply, whatever has happened to its fields."""
    description = f"{CANDIDATES[0]} 200 flat dry-room"
    assert ask("BOARD", 2, OLDEST, description) == "OK"

    # Three damaged characters can't turn this number into 1, whose readings have to stay.
    assert ask("BOARD", 2222, OLDEST, description) == "OK"
    assert ask("READ", 2222, OLDEST, "18.5 25.0 brasilia").endswith(" readings=1")
    others = [
        request("BOARD", 2, OLDEST, description),
        request("WITHDRAW", 2222, OLDEST),
        request("PIECE", 2, OLDEST, "brasilia 2,1"),
        request("STATUS", 2, OLDEST, "brasilia"),
        request("CHECK", 2, OLDEST),
        request("STOCK", 2, OLDEST, "brasilia"),
    ]
    with connect() as meter:
        for index in range(6_000):
            read = request("READ", 2, age_of(index), "18.5 25.0 brasilia")
            whole = random.choice([read, *others])
            fields_at = whole.index(" ") + 1
            damaged = list(whole)
            for _ in range(random.randint(1, 3)):
                damaged[random.randrange(fields_at, len(damaged))] = random.choice("0189e-.,: \0é")
            meter.send("".join(damaged).encode())
            assert meter.recv(2_000).endswith(b"\n")


random.seed(1)
write_tables()

with server_running(stop=SIGKILL):
    last_answer = fill_history()
    checked = plan_largest_piece(last_answer)
    send_damaged_requests()

with server_running(stop=SIGKILL):
    assert ask(*NEWEST_READING) == last_answer, "the kill changed a board's history"
    assert ask("CHECK", 999_999_999, OLDEST) == checked, "the kill changed a piece"

    withdraw_all(range(0, MAX_READINGS, 2))
    halved = ask(*NEWEST_READING)
    assert halved.startswith("DRYING ready=") and halved.endswith(" readings=5000"), halved
    withdraw_all(range(MAX_READINGS))

with server_running():
    assert ask("STATUS", 1, OLDEST, "brasilia") == "DUE readings=0", "the kill undid a withdrawal"
    assert ask(*NEWEST_READING) == "ERR withdrawn"
