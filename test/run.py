#!/usr/bin/env python3
"""Tries the built server over a real socket: the longest history, damaged requests and a kill.

The test runner starts this in an empty folder, and sets PROGRAM and PORT.
"""
import os
import random
import socket
import subprocess
import time
from pathlib import Path

ADDRESS = ("127.0.0.1", int(os.environ["PORT"]))
MAX_READINGS = 10_000
CANDIDATES = [f"{n:02}".ljust(40, "x") for n in range(16)]  # The most, with the longest names.
BEGAN = int(time.time()) - 360 * 86_400


def write_tables():
    tables = {
        "species": ["name,percent_per_degree,fiber_saturation,radial,tangential"]
        + [f"{name},0.75,28,4,8" for name in CANDIDATES],
        "corrections": ["species,reading,moisture"]
        + [f"{name},{r},{r + n / 10}" for n, name in enumerate(CANDIDATES) for r in range(6, 31)],
        "rooms": ["name,celsius,humidity", "dry-room,26,33"],
        "destinations": ["name,celsius,humidity", "brasilia,26,33"],
    }
    Path("tables").mkdir()
    for name, lines in tables.items():
        Path(f"tables/{name}.csv").write_text("\n".join(lines) + "\n")


def start():
    options = ["--listen", "%s:%d" % ADDRESS, "--tables", "tables", "--data", "data"]
    return subprocess.Popen([os.environ["PROGRAM"], *options], stdout=subprocess.PIPE, text=True)


def wait_until_listening(server):
    assert server.stdout.readline().startswith("listening on "), "the server didn't start"


def stamp(seconds):
    return time.strftime("%Y-%m-%dT%H:%M:%SZ", time.gmtime(BEGAN + seconds))


def ask_all(requests):
    """Sends the requests as a meter would, again until each is answered, and returns the answers."""
    waiting = {tuple(request.split()[1:3]): request for request in requests}
    answers = dict.fromkeys(waiting)
    with socket.socket(type=socket.SOCK_DGRAM) as meter:
        meter.settimeout(10)
        for _ in range(5):
            for request in waiting.values():
                meter.sendto(request.encode(), ADDRESS)
            try:
                while waiting:
                    board, at, answer = meter.recv(2_000).decode().rstrip().split(" ", 2)
                    waiting.pop((board, at), None)
                    answers[board, at] = answer
                return list(answers.values())
            except socket.timeout:
                pass
    raise AssertionError(f"no answer to {list(waiting.values())}")


def ask(request):
    return ask_all([request])[0]


def reading(index):
    value = 8 + 32 * 0.5 ** (index / 3_000)
    return f"READ 1 {stamp(index * 3_000)} {value:.1f} 20 brasilia"


def fill_history():
    """Returns the answer to the last reading."""
    # It's filled as one species, which is quicker.
    assert ask(f"BOARD 1 {stamp(0)} {CANDIDATES[0]} 5000 mixed dry-room") == "OK"
    order = list(range(MAX_READINGS))
    random.shuffle(order)
    for at in range(0, MAX_READINGS, 50):
        answers = ask_all([reading(index) for index in order[at : at + 50]])
        assert not any(answer.startswith(("ERR", "RETRY")) for answer in answers), answers

    assert ask(f"BOARD 1 {stamp(1)} {','.join(CANDIDATES)} 5000 mixed dry-room") == "OK"
    assert ask(reading(MAX_READINGS)) == "ERR full"
    answer = ask(reading(MAX_READINGS - 1))
    assert answer.startswith("DRYING ready=") and answer.endswith(" readings=10000"), answer
    return answer


def send_damaged_requests():
    """Each request gets a reply, whatever has happened to its fields."""
    board = f"BOARD 2 {stamp(0)} {CANDIDATES[0]} 200 flat dry-room"
    assert ask(board) == "OK"
    with socket.socket(type=socket.SOCK_DGRAM) as meter:
        meter.settimeout(30)
        for index in range(2_000):
            whole = random.choice([board, f"READ 2 {stamp(index * 9_000)} 18.5 25.0 brasilia"])
            request = list(whole)
            for _ in range(random.randint(1, 3)):
                request[random.randrange(6, len(request))] = random.choice("0189e-.,: \0é")
            meter.sendto("".join(request).encode(), ADDRESS)
            assert meter.recv(2_000).endswith(b"\n")


random.seed(1)
write_tables()
server = start()
try:
    wait_until_listening(server)
    last_answer = fill_history()
    send_damaged_requests()

    server.kill()
    server.wait()
    server = start()
    wait_until_listening(server)
    assert ask(reading(MAX_READINGS - 1)) == last_answer, "the kill changed a board's history"

    server.terminate()
    assert server.wait(20) == 0, "the server didn't stop cleanly"
finally:
    server.kill()
