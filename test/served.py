"""Starts the built server for a script, and calls its exports."""
import contextlib
import datetime
import http.client
import json
import os
import re
import subprocess
import tempfile
import time
import timeit
from pathlib import Path

PORT = int(os.environ["PORT"])
LOGIN = {"email": "admin@example.com", "password": "a-long-password"}
TODAY = datetime.datetime.now(datetime.timezone.utc).date()
RIDGE_TRAIL = {"name": "Ridge Trail", "length": 100, "unit": "miles", "zone": "UTC"}


class Refused(Exception):
    pass


class Client:
    def __init__(self, cookie=""):
        self.connection = http.client.HTTPConnection("127.0.0.1", PORT, timeout=60)
        self.cookie = cookie

    def call(self, export, **arguments):
        headers = {
            "content-type": "application/json",
            "cookie": self.cookie,
            "origin": f"http://127.0.0.1:{PORT}",
        }
        request = json.dumps(arguments, ensure_ascii=False).encode()
        self.connection.request("POST", f"/_calls/{export}", request, headers)
        reply = self.connection.getresponse()
        body = reply.read()
        if reply.status >= 300:
            raise Refused(export, reply.status, body)
        self.cookie = (reply.getheader("set-cookie") or self.cookie).split(";")[0]
        return json.loads(body or "null")


def best_time(client, export):
    """Gives the seconds that the fastest of five calls took, since the machine may be busy."""
    seconds = min(timeit.repeat(lambda: client.call(export), number=1, repeat=5))
    print(f"{export}: {seconds:.4f} s at best")
    return seconds


def sign_in():
    for _ in range(300):
        try:
            admin = Client()
            admin.call("account/sign_in", **LOGIN)
            return admin
        except ConnectionError:
            time.sleep(0.1)
    raise SystemExit("the server didn't start")


def join(name, email, log):
    """Gives a new hiker, whose code is read from the server's `log`."""
    hiker, details = Client(), {"name": name, "email": email, "password": LOGIN["password"]}
    already_logged = Path(log.name).stat().st_size
    hiker.call("account/join", code=None, **details)
    for _ in range(300):
        logged = Path(log.name).read_bytes()[already_logged:].decode()
        if mailed := re.search(r"Your code to join.*\n.* (\S+)\n", logged):
            hiker.call("account/join", code=mailed[1], **details)
            return hiker
        time.sleep(0.1)
    raise SystemExit("no code was mailed")


def start_trail(steward, sources, **details):
    """Describes a trail, pastes in its `sources`, and returns their ids in walking order."""
    steward.call("trail/describe", change={"was": None, "now": {**RIDGE_TRAIL, **details}})
    steward.call("sources/add_pasted", text=sources)
    return [source["id"] for source in steward.call("sources/list")]


def report(hiker, source_id, flow="flowing", *, days_ago=0, weeks_ago=0, note=""):
    day = TODAY - datetime.timedelta(days=days_ago, weeks=weeks_ago)
    sighting = {"flow": flow, "day": str(day), "note": note}
    hiker.call("reports/add", source_id=source_id, sighting=sighting)


@contextlib.contextmanager
def server(log=subprocess.DEVNULL):
    """Gives the admin of a new server, which writes its log and its mail to `log`."""
    with tempfile.TemporaryDirectory() as folder:
        admin = {"ADMIN_EMAIL": LOGIN["email"], "ADMIN_PASSWORD": LOGIN["password"]}
        settings = {**os.environ, **admin, "DATA": folder, "SMTP": "log"}
        process = subprocess.Popen([os.environ["PROGRAM"]], env=settings, stdout=log, stderr=log)
        try:
            yield sign_in()
        finally:
            process.terminate()
            process.wait()
