#!/usr/bin/env python3
"""Gives the built server a machine with thousands of trays, has one failure hold a thousand of
them at once, kills the server, and checks that it comes back with the same figures. Then a late
failure on the first tray lists all the released ones to be fetched back."""
import itertools
import sys
import tempfile
import time

sys.dont_write_bytecode = True
from built_server import next_tray, running

CHECKED, UNCHECKED, PARTS = 2_000, 1_000, 1_000_000
FIRST_PAGE = {"search": "", "filter": "", "sort": "", "page": 1, "page_size": 10}


def make_trays(supervisor):
    machine = supervisor.add_machine("Pin", tray_size=PARTS)
    for number in range(1, CHECKED + UNCHECKED + 1):
        supervisor.call("trays/log", seen=next_tray(machine, number, "Pin"), parts=PARTS)
        if number <= CHECKED and number % 100 == 0:
            supervisor.call("checks/record_pass", machine_id=machine, tray=number, note="")
    supervisor.call("checks/record_failure", machine_id=machine, tray=CHECKED + 1, note="Burr")


def check_figures(supervisor):
    [machine] = supervisor.call("floor/machines")
    assert machine["waiting"] == [] and machine["last_good"]["tray"] == CHECKED
    [hold] = supervisor.call("jobs/open")
    numbers = [job["number"] for job in hold["jobs"]]
    assert numbers == list(range(CHECKED + 1, CHECKED + UNCHECKED + 1))


def check_padded_queries(supervisor):
    """A megabyte in any of a query's texts is quickly answered or refused."""
    [machine] = supervisor.call("floor/machines")
    slow = []
    for export, field, padding in itertools.product(
        ["history/trays", "history/checks"], ["search", "filter", "sort"], ["p", "p ", "stage:held,"]
    ):
        query = FIRST_PAGE | {field: padding * (1_000_000 // len(padding))}
        began = time.monotonic()
        status, page = supervisor.send(export, machine_id=machine["id"], query=query)
        if time.monotonic() - began > 3:
            slow.append((export, field, padding))
        assert status == 200 or (field == "search" and page["kind"] == "invalid"), (status, page)
        if (export, field, padding) == ("history/trays", "filter", "stage:held,"):
            assert page["total"] == UNCHECKED
    assert not slow, slow


def fail_first_tray(supervisor):
    [machine] = supervisor.call("floor/machines")
    supervisor.call("checks/record_failure", machine_id=machine["id"], tray=1, note="Crack")


def check_fetch_back(supervisor):
    [machine] = supervisor.call("floor/machines")
    [_, failure] = machine["unfixed"]
    assert "last_good" not in machine and failure["fetch_back"] == list(range(1, CHECKED + 1))
    report = supervisor.call("reports/of_failure", machine_id=machine["id"], number=failure["number"])
    story = supervisor.call("story/of_tray", machine_id=machine["id"], number=CHECKED)
    assert report["failure"] == failure and story["listed_by"] == [failure]


with tempfile.TemporaryDirectory() as folder:
    for steps in [
        [make_trays, check_figures, check_padded_queries],
        [check_figures, fail_first_tray, check_fetch_back],
        [check_fetch_back],
    ]:
        with running(f"{folder}/data") as supervisor:
            for step in steps:
                step(supervisor)
