#!/usr/bin/env python3
"""Gives the built server a machine with thousands of trays, has one failure hold a thousand of
them at once, kills the server, and checks that it comes back with the same figures. Then a late
failure on the first tray lists all the released ones to be fetched back."""
import contextlib
import http.client
import itertools
import json
import os
import subprocess
import tempfile
import time

PORT = int(os.environ["PORT"])
CHECKED, UNCHECKED, PARTS = 2_000, 1_000, 1_000_000
FIRST_PAGE = {"search": "", "filter": "", "sort": "", "page": 1, "page_size": 10}


@contextlib.contextmanager
def running(data):
    """Starts the server on this folder, gives a signed-in supervisor, and then kills it."""
    settings = {"DATA": data, "ADMIN_EMAIL": "admin@example.com", "ADMIN_PASSWORD": "a-password"}
    server = subprocess.Popen(
        [os.environ["PROGRAM"]], env=os.environ | settings, stderr=subprocess.DEVNULL,
        stdout=subprocess.DEVNULL,
    )
    try:
        yield first_sign_in()
    finally:
        server.kill()
        server.wait()


def first_sign_in():
    for _ in range(300):
        try:
            return Supervisor()
        except ConnectionError:
            time.sleep(0.1)
    raise SystemExit("The server didn't start.")


class Supervisor:
    def __init__(self):
        self.connection = http.client.HTTPConnection("127.0.0.1", PORT, timeout=30)
        self.headers = {"content-type": "application/json", "origin": f"http://127.0.0.1:{PORT}"}
        self.call("account/sign_in", email="admin@example.com", password="a-password")

    def send(self, export, **arguments):
        self.connection.request("POST", f"/_calls/{export}", json.dumps(arguments), self.headers)
        reply = self.connection.getresponse()
        body = json.loads(reply.read())
        if cookie := reply.getheader("set-cookie"):
            self.headers["cookie"] = cookie.split(";")[0]
        return reply.status, body

    def call(self, export, **arguments):
        status, body = self.send(export, **arguments)
        assert status == 200, (export, status, body)
        return body


def make_trays(supervisor):
    setup = {"name": "L20", "part": "Pin", "tray_size": PARTS, "check_every": 100}
    machine = supervisor.call("machines/add", setup=setup)
    for number in range(1, CHECKED + UNCHECKED + 1):
        seen = {"machine_id": machine, "number": number, "part": "Pin", "is_held": False}
        supervisor.call("trays/log", seen=seen, parts=PARTS)
        if number <= CHECKED and number % 100 == 0:
            supervisor.call("checks/record_pass", machine_id=machine, tray=number, note="")
    supervisor.call("checks/record_failure", machine_id=machine, tray=CHECKED + 1, note="Burr")


def check_figures(supervisor):
    [machine] = supervisor.call("floor/machines")
    assert machine["waiting"] == [] and machine["last_good"]["tray"] == CHECKED
    [hold] = supervisor.call("jobs/open")
    numbers = [job["number"] for job in hold["jobs"]]
    assert numbers == list(range(CHECKED + 1, CHECKED + UNCHECKED + 1))


def check_padded_queries(supervisor):
    """A megabyte in any of a query's texts is quickly answered or refused."""
    [machine] = supervisor.call("floor/machines")
    slow = []
    for export, field, padding in itertools.product(
        ["history/trays", "history/checks"], ["search", "filter", "sort"], ["p", "p ", "stage:held,"]
    ):
        query = FIRST_PAGE | {field: padding * (1_000_000 // len(padding))}
        began = time.monotonic()
        status, page = supervisor.send(export, machine_id=machine["id"], query=query)
        if time.monotonic() - began > 3:
            slow.append((export, field, padding))
        assert status == 200 or (field == "search" and page["kind"] == "invalid"), (status, page)
        if (export, field, padding) == ("history/trays", "filter", "stage:held,"):
            assert page["total"] == UNCHECKED
    assert not slow, slow


def fail_first_tray(supervisor):
    [machine] = supervisor.call("floor/machines")
    supervisor.call("checks/record_failure", machine_id=machine["id"], tray=1, note="Crack")


def check_fetch_back(supervisor):
    [machine] = supervisor.call("floor/machines")
    [_, failure] = machine["unfixed"]
    assert "last_good" not in machine and failure["fetch_back"] == list(range(1, CHECKED + 1))
    report = supervisor.call("reports/of_failure", machine_id=machine["id"], number=failure["number"])
    story = supervisor.call("story/of_tray", machine_id=machine["id"], number=CHECKED)
    assert report["failure"] == failure and story["listed_by"] == [failure]


if __name__ == "__main__":
    with tempfile.TemporaryDirectory() as folder:
        for steps in [
            [make_trays, check_figures, check_padded_queries],
            [check_figures, fail_first_tray, check_fetch_back],
            [check_fetch_back],
        ]:
            with running(f"{folder}/data") as supervisor:
                for step in steps:
                    step(supervisor)
