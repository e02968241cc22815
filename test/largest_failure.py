#!/usr/bin/env python3
"""Gives a machine of the built server as many waiting trays as it will take, each with as many of
the longest corrections. A failure has to hold them all, though one save can write only 64 MiB."""
import sys
import tempfile
from concurrent.futures import ThreadPoolExecutor

sys.dont_write_bytecode = True
from long_run import Supervisor, running

# This many would be too much for one save, so there's no need to go on.
TRAYS, CORRECTIONS = 2_100, 30
PART, NOTE = "\U0001F529" * 80, "\U0001F529" * 300
CALLERS = 4


def is_accepted(supervisor, export, **arguments):
    status, body = supervisor.send(export, **arguments)
    assert status == 200 or (status < 500 and body["kind"] in ("invalid", "forbidden")), body
    return status == 200


def log_all(supervisor, machine):
    for number in range(1, TRAYS + 1):
        seen = {"machine_id": machine, "number": number, "part": PART, "is_held": False}
        if not is_accepted(supervisor, "trays/log", seen=seen, parts=1):
            return range(1, number)
    return range(1, TRAYS + 1)


def correct_all(machine, numbers):
    supervisor = Supervisor()
    for number in numbers:
        for parts in range(1, CORRECTIONS + 1):
            seen = {"machine_id": machine, "number": number, "parts": parts, "stage": "waiting"}
            if not is_accepted(supervisor, "corrections/recount", seen=seen, parts=parts + 1, note=NOTE):
                break


with tempfile.TemporaryDirectory() as folder, running(f"{folder}/data") as supervisor:
    setup = {"name": "L20", "part": PART, "tray_size": 1, "check_every": 100}
    machine = supervisor.call("machines/add", setup=setup)
    logged = log_all(supervisor, machine)
    with ThreadPoolExecutor(CALLERS) as pool:
        list(pool.map(lambda i: correct_all(machine, logged[i::CALLERS]), range(CALLERS)))

    supervisor = Supervisor()  # The first one's connection may have been idle for too long.
    supervisor.call("checks/record_failure", machine_id=machine, tray=1, note="Crack")
    held = supervisor.call("floor/one", id=machine)["held"]
    assert len(held) == len(logged) == 2_000 and all(tile["parts"] == 11 for tile in held)
