#!/usr/bin/env python3
"""Gives a machine of the built server as many waiting trays as it will take, each with as many of
the longest corrections. A failure has to hold them all, though one save can write only 64 MiB. It
also has to clear the good counts of 4,000 more such trays, which are being sorted for another fault."""
import sys
import tempfile
from concurrent.futures import ThreadPoolExecutor

sys.dont_write_bytecode = True
from built_server import Supervisor, next_tray, running

# This many would be too much for one save, so there's no need to go on.
TRAYS, CORRECTIONS = 2_100, 30
PART, NOTE = "\U0001F529" * 80, "\U0001F529" * 300
CALLERS = 4


def is_accepted(supervisor, export, **arguments):
    status, body = supervisor.send(export, **arguments)
    assert status == 200 or (status < 500 and body["kind"] in ("invalid", "forbidden")), body
    return status == 200


def log_all(supervisor, machine, first):
    for number in range(first, first + TRAYS):
        if not is_accepted(supervisor, "trays/log", seen=next_tray(machine, number, PART), parts=1):
            return range(first, number)
    return range(first, first + TRAYS)


def correct_all(machine, numbers):
    supervisor = Supervisor()
    for number in numbers:
        for parts in range(1, CORRECTIONS + 1):
            seen = {"machine_id": machine, "number": number, "parts": parts, "stage": "waiting"}
            if not is_accepted(supervisor, "corrections/recount", seen=seen, parts=parts + 1, note=NOTE):
                break


def hold_batch(machine, first, fault):
    logged = log_all(Supervisor(), machine, first)
    with ThreadPoolExecutor(CALLERS) as pool:
        list(pool.map(lambda i: correct_all(machine, logged[i::CALLERS]), range(CALLERS)))

    supervisor = Supervisor()  # An earlier one's connection may have been idle for too long.
    failure = supervisor.call("checks/record_failure", machine_id=machine, tray=first, note=fault)
    held = supervisor.call("floor/one", id=machine)["held"][first - 1:]
    assert len(held) == len(logged) == 2_000 and all(tile["parts"] == 11 for tile in held)
    supervisor.call("machines/record_fix", id=machine, seen_failure=failure, note="Done")
    return logged


def count_some(machine, numbers, fault):
    supervisor = Supervisor()
    for number in numbers:
        tray = {"machine_id": machine, "number": number}
        supervisor.call("sorting/claim_tray", **tray)
        change = {"was": {}, "now": {"good": 9, "rejected": 1}}
        supervisor.call("sorting/save_counts", **tray, looked_for=[fault], change=change)


with tempfile.TemporaryDirectory() as folder, running(f"{folder}/data") as supervisor:
    machine = supervisor.add_machine(PART, tray_size=1)
    for first in [1, 2_001]:
        count_some(machine, hold_batch(machine, first, "Burr"), "Burr")
    hold_batch(machine, 4_001, "Crack")
    claimed = [job for hold in Supervisor().call("jobs/open") for job in hold["jobs"] if "claim" in job]
    assert len(claimed) == 4_000 and all(job["entry"] == {"rejected": 1} for job in claimed)
