"""Starts the built server and calls it, for the scripts in this folder. It isn't a test itself."""
import contextlib
import http.client
import json
import os
import subprocess
import time

PORT = int(os.environ["PORT"])


@contextlib.contextmanager
def running(data):
    """Starts the server on this folder, gives a signed-in supervisor, and then kills it."""
    settings = {"DATA": data, "ADMIN_EMAIL": "admin@example.com", "ADMIN_PASSWORD": "a-password"}
    server = subprocess.Popen(
        [os.environ["PROGRAM"]], env=os.environ | settings, stderr=subprocess.DEVNULL,
        stdout=subprocess.DEVNULL,
    )
    try:
        yield first_sign_in()
    finally:
        server.kill()
        server.wait()


def first_sign_in():
    for _ in range(300):
        try:
            return Supervisor()
        except ConnectionError:
            time.sleep(0.1)
    raise SystemExit("The server didn't start.")


class Supervisor:
    def __init__(self):
        self.connection = http.client.HTTPConnection("127.0.0.1", PORT, timeout=30)
        self.headers = {"content-type": "application/json", "origin": f"http://127.0.0.1:{PORT}"}
        self.call("account/sign_in", email="admin@example.com", password="a-password")

    def send(self, export, **arguments):
        self.connection.request("POST", f"/_calls/{export}", json.dumps(arguments), self.headers)
        reply = self.connection.getresponse()
        body = json.loads(reply.read())
        if cookie := reply.getheader("set-cookie"):
            self.headers["cookie"] = cookie.split(";")[0]
        return reply.status, body

    def call(self, export, **arguments):
        status, body = self.send(export, **arguments)
        assert status == 200, (export, status, body)
        return body

    def add_machine(self, part, tray_size):
        setup = {"name": "L20", "part": part, "tray_size": tray_size, "check_every": 100}
        return self.call("machines/add", setup=setup)


def next_tray(machine, number, part):
    """What an operator sees on logging a tray, if the machine isn't stopped."""
    return {"machine_id": machine, "number": number, "part": part, "is_held": False}
