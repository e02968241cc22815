#!/usr/bin/env python3
"""Has the built server sort 2,000 trays under 200 faults with no pass between them. One new fault
has to call them all back, and the floor has to ask for them, across a kill, until the sign-off.
Then one booking has to hold them all, and cancelling each has to put them all back out. If
the machine fails during the next booking, each has to have its own warning until that's signed off."""
import sys
import tempfile

sys.dont_write_bytecode = True
from built_server import next_tray, running

BATCHES, BATCH_SIZE = 200, 10
TRAYS = list(range(1, BATCHES * BATCH_SIZE + 1))
FAULTS = [f"{batch:03}" + "\U0001F529" * 297 for batch in range(BATCHES)]


def fail_and_fix(supervisor, machine, tray, fault):
    failure = supervisor.call("checks/record_failure", machine_id=machine, tray=tray, note=fault)
    supervisor.call("machines/record_fix", id=machine, seen_failure=failure, note="Done")
    return failure


def sort_batches(supervisor):
    machine = supervisor.add_machine("Pin", tray_size=1)
    for batch, fault in enumerate(FAULTS):
        trays = TRAYS[batch * BATCH_SIZE:][:BATCH_SIZE]
        for number in trays:
            supervisor.call("trays/log", seen=next_tray(machine, number, "Pin"), parts=1)
        fail_and_fix(supervisor, machine, trays[-1], fault)
        for number in trays:
            tray = {"machine_id": machine, "number": number}
            supervisor.call("sorting/claim_tray", **tray)
            supervisor.call("sorting/release", **tray, looked_for=[fault], counts={"good": 1, "rejected": 0})
    return machine


def lists_on_floor(supervisor):
    [shown] = supervisor.call("floor/machines")
    return [failure["fetch_back"] for failure in shown["unsigned"]]


def book_all_in(supervisor, machine, failure):
    report = supervisor.call("reports/of_failure", machine_id=machine, number=failure)
    assert report["tally"]["out"] == len(TRAYS)
    supervisor.call("bookings/book_in", machine_id=machine, seen=[line["arrival"] for line in report["listed"]])


def check_all_held(supervisor, machine, failure):
    [shown] = supervisor.call("floor/machines")
    assert shown["to_fetch"] == [] and [tile["number"] for tile in shown["held"]] == TRAYS
    tally = supervisor.call("reports/of_failure", machine_id=machine, number=failure)["tally"]
    assert tally["listed"] == tally["to_sort"] == len(TRAYS) and tally["out"] == 0
    assert supervisor.call("story/of_tray", machine_id=machine, number=1)["booked"]["times_booked"] == 1


def cancel_all(supervisor, machine, times_booked=1):
    for number in TRAYS:
        seen = {"machine_id": machine, "number": number, "times_booked": times_booked}
        status, refusal = supervisor.send("bookings/cancel", seen=seen, note=" ")
        assert refusal["kind"] == "invalid", (status, refusal)
        supervisor.call("bookings/cancel", seen=seen, note=FAULTS[0])


def check_all_out(supervisor, machine, failure):
    # The last batch is only on the list that was signed off.
    [shown] = supervisor.call("floor/machines")
    assert shown["held"] == [] and [tile["number"] for tile in shown["to_fetch"]] == TRAYS[:-BATCH_SIZE]
    tally = supervisor.call("reports/of_failure", machine_id=machine, number=failure)["tally"]
    assert tally["listed"] == tally["out"] == len(TRAYS)


def fail_while_all_are_back(supervisor, machine):
    for fault in FAULTS[:3]:
        failure = fail_and_fix(supervisor, machine, 1, fault)
    held = supervisor.call("reports/of_failure", machine_id=machine, number=failure)["already_held"]
    assert held["trays"] == TRAYS and held["to_sort"] == len(TRAYS)
    assert [it["number"] for it in held["counted_on"]] == list(range(2, BATCHES + 2))


def sign_each_off(supervisor, machine):
    [shown] = supervisor.call("floor/machines")
    assert shown["overlooked"] == [{"number": number, "faults": FAULTS[:3]} for number in TRAYS]
    assert supervisor.call("story/of_tray", machine_id=machine, number=1)["overlooked"] == shown["overlooked"][0]
    assert [tile["number"] for tile in shown["to_fetch"]] == TRAYS
    for number in TRAYS:
        seen = {"machine_id": machine, "number": number, "times_booked": 2}
        supervisor.call("sign_offs/sign_off_tray", seen=seen, note=FAULTS[0])


with tempfile.TemporaryDirectory() as folder:
    with running(f"{folder}/data") as supervisor:
        machine = sort_batches(supervisor)
        outlook = supervisor.call("recalls/if_failed", machine_id=machine, measured=1)
        assert outlook["sorted"] == TRAYS and outlook["sorted_for"] == FAULTS
        last = fail_and_fix(supervisor, machine, 1, "Crack")

    with running(f"{folder}/data") as supervisor:
        # Each batch's fault called back all of the earlier batches.
        lists = [TRAYS[:batch * BATCH_SIZE] for batch in range(1, BATCHES + 1)]
        assert lists_on_floor(supervisor) == lists
        supervisor.call("sign_offs/sign_off", machine_id=machine, failure=last, note="Scrapped")
        assert lists_on_floor(supervisor) == lists[:-1]
        book_all_in(supervisor, machine, last)

    with running(f"{folder}/data") as supervisor:
        check_all_held(supervisor, machine, last)
        assert lists_on_floor(supervisor) == lists[:-1]
        cancel_all(supervisor, machine)

    with running(f"{folder}/data") as supervisor:
        check_all_out(supervisor, machine, last)
        assert lists_on_floor(supervisor) == lists[:-1]
        book_all_in(supervisor, machine, last)
        fail_while_all_are_back(supervisor, machine)
        cancel_all(supervisor, machine, times_booked=2)

    with running(f"{folder}/data") as supervisor:
        sign_each_off(supervisor, machine)
        check_all_out(supervisor, machine, last)
