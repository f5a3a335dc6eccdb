#!/usr/bin/env python3
"""Tries the built server over a real socket: the largest inputs, damaged requests and kills.

The test runner starts this in an empty folder, and sets PROGRAM and PORT.
"""
import os
import random
import socket
import subprocess
import time
from pathlib import Path

ADDRESS = ("127.0.0.1", int(os.environ["PORT"]))
MAX_READINGS = 10_000
CANDIDATES = [f"{n:02}".ljust(40, "x") for n in range(16)]  # The most, with the longest names.
BEGAN = int(time.time()) - 360 * 86_400


def write_tables():
    tables = {
        "species": ["name,percent_per_degree,fiber_saturation,radial,tangential"]
        + [f"{name},0.75,28,4,8" for name in CANDIDATES],
        "corrections": ["species,reading,moisture"]
        + [f"{name},{r},{r + n / 10}" for n, name in enumerate(CANDIDATES) for r in range(6, 31)],
        "rooms": ["name,celsius,humidity", "dry-room,26,33"],
        "destinations": ["name,celsius,humidity", "brasilia,26,33"],
    }
    Path("tables").mkdir()
    for name, lines in tables.items():
        Path(f"tables/{name}.csv").write_text("\n".join(lines) + "\n")


def start():
    options = ["--listen", "%s:%d" % ADDRESS, "--tables", "tables", "--data", "data"]
    return subprocess.Popen([os.environ["PROGRAM"], *options], stdout=subprocess.PIPE, text=True)


def wait_until_listening(server):
    assert server.stdout.readline().startswith("listening on "), "the server didn't start"


def stamp(seconds):
    return time.strftime("%Y-%m-%dT%H:%M:%SZ", time.gmtime(BEGAN + seconds))


def ask_all(requests):
    """Sends the requests as a meter would, again until each is answered, and returns the answers."""
    waiting = {tuple(request.split()[1:3]): request for request in requests}
    answers = dict.fromkeys(waiting)
    with socket.socket(type=socket.SOCK_DGRAM) as meter:
        meter.settimeout(10)
        for _ in range(5):
            for request in waiting.values():
                meter.sendto(request.encode(), ADDRESS)
            try:
                while waiting:
                    board, at, answer = meter.recv(2_000).decode().rstrip().split(" ", 2)
                    waiting.pop((board, at), None)
                    answers[board, at] = answer
                return list(answers.values())
            except socket.timeout:
                pass
    raise AssertionError(f"no answer to {list(waiting.values())}")


def ask(request):
    return ask_all([request])[0]


def reading(index):
    value = 8 + 32 * 0.5 ** (index / 3_000)
    return f"READ 1 {stamp(index * 3_000)} {value:.1f} 20 brasilia"


def fill_history():
    """Returns the answer to the last reading."""
    # It's filled as one species, which is quicker.
    assert ask(f"BOARD 1 {stamp(0)} {CANDIDATES[0]} 5000 mixed dry-room") == "OK"
    order = list(range(MAX_READINGS))
    random.shuffle(order)
    for at in range(0, MAX_READINGS, 50):
        answers = ask_all([reading(index) for index in order[at : at + 50]])
        assert not any(answer.startswith(("ERR", "RETRY")) for answer in answers), answers

    assert ask(f"BOARD 1 {stamp(1)} {','.join(CANDIDATES)} 5000 mixed dry-room") == "OK"
    assert ask(reading(MAX_READINGS)) == "ERR full"
    answer = ask(reading(MAX_READINGS - 1))
    assert answer.startswith("DRYING ready=") and answer.endswith(" readings=10000"), answer
    return answer


def plan_largest_piece(last_answer):
    """Returns the answer to CHECK. Board 1 has the longest history, and the others are ready."""
    status = ask(f"STATUS 1 {stamp(0)} brasilia")
    assert status.split(" limit=")[1].startswith(last_answer.split(" limit=")[1] + " measured=")

    others = range(10**9 - 31, 10**9)
    for number in others:
        assert ask(f"BOARD {number} {stamp(0)} {','.join(CANDIDATES)} 5000 mixed dry-room") == "OK"
        ask_all([f"READ {number} {stamp(day * 86_400)} 6 20 brasilia" for day in (358, 359)])

    numbers = ",".join(map(str, others))
    assert ask(f"STOCK 0 {stamp(0)} brasilia") == f"FREE {numbers}"
    assert ask(f"PIECE 999999999 {stamp(0)} brasilia {numbers},1") == "OK"
    answer = ask(f"CHECK 999999999 {stamp(0)}")
    assert answer.endswith(" boards=1:DRYING," + ",".join(f"{n}:READY" for n in others)), answer
    return answer


def withdraw_all(indexes):
    for at in range(0, len(indexes), 50):
        answers = ask_all([f"WITHDRAW 1 {stamp(index * 3_000)}" for index in indexes[at : at + 50]])
        assert set(answers) == {"OK"}, answers


def send_damaged_requests():
    """Each request gets a reply, whatever has happened to its fields."""
    board = f"BOARD 2 {stamp(0)} {CANDIDATES[0]} 200 flat dry-room"
    assert ask(board) == "OK"

    # Three damaged characters can't turn this number into 1, whose readings have to stay.
    assert ask(f"BOARD 2222 {stamp(0)} {CANDIDATES[0]} 200 flat dry-room") == "OK"
    assert ask(f"READ 2222 {stamp(0)} 18.5 25.0 brasilia").endswith(" readings=1")
    others = [
        f"WITHDRAW 2222 {stamp(0)}",
        f"PIECE 2 {stamp(0)} brasilia 2,1",
        f"STATUS 2 {stamp(0)} brasilia",
        f"CHECK 2 {stamp(0)}",
        f"STOCK 2 {stamp(0)} brasilia",
    ]
    with socket.socket(type=socket.SOCK_DGRAM) as meter:
        meter.settimeout(30)
        for index in range(6_000):
            read = f"READ 2 {stamp(index * 3_000)} 18.5 25.0 brasilia"
            whole = random.choice([board, read, *others])
            fields_at = whole.index(" ") + 1
            request = list(whole)
            for _ in range(random.randint(1, 3)):
                request[random.randrange(fields_at, len(request))] = random.choice("0189e-.,: \0é")
            meter.sendto("".join(request).encode(), ADDRESS)
            assert meter.recv(2_000).endswith(b"\n")


def kill_and_start(server):
    server.kill()
    server.wait()
    return start()


random.seed(1)
write_tables()
server = start()
try:
    wait_until_listening(server)
    last_answer = fill_history()
    checked = plan_largest_piece(last_answer)
    send_damaged_requests()

    server = kill_and_start(server)
    wait_until_listening(server)
    assert ask(reading(MAX_READINGS - 1)) == last_answer, "the kill changed a board's history"
    assert ask(f"CHECK 999999999 {stamp(0)}") == checked, "the kill changed a piece"

    withdraw_all(range(0, MAX_READINGS, 2))
    halved = ask(reading(MAX_READINGS - 1))
    assert halved.startswith("DRYING ready=") and halved.endswith(" readings=5000"), halved
    withdraw_all(range(MAX_READINGS))

    server = kill_and_start(server)
    wait_until_listening(server)
    assert ask(f"STATUS 1 {stamp(0)} brasilia") == "DUE readings=0", "the kill undid a withdrawal"
    assert ask(reading(MAX_READINGS - 1)) == "ERR withdrawn"

    server.terminate()
    assert server.wait(20) == 0, "the server didn't stop cleanly"
finally:
    server.kill()
