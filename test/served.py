"""Starts the built server for a script, and calls its exports."""
import contextlib
import datetime
import http.client
import json
import os
import subprocess
import tempfile
import time

PORT = int(os.environ["PORT"])
LOGIN = {"email": "admin@example.com", "password": "a-long-password"}
TODAY = datetime.datetime.now(datetime.timezone.utc).date()


class Client:
    def __init__(self, cookie=""):
        self.connection = http.client.HTTPConnection("127.0.0.1", PORT, timeout=60)
        self.cookie = cookie

    def call(self, export, **arguments):
        headers = {
            "content-type": "application/json",
            "cookie": self.cookie,
            "origin": f"http://127.0.0.1:{PORT}",
        }
        self.connection.request("POST", f"/_calls/{export}", json.dumps(arguments), headers)
        reply = self.connection.getresponse()
        body = reply.read()
        assert reply.status < 300, (export, reply.status, body)
        self.cookie = (reply.getheader("set-cookie") or self.cookie).split(";")[0]
        return json.loads(body or "null")


def sign_in():
    for _ in range(300):
        try:
            admin = Client()
            admin.call("account/sign_in", **LOGIN)
            return admin
        except ConnectionError:
            time.sleep(0.1)
    raise SystemExit("the server didn't start")


@contextlib.contextmanager
def server(log=subprocess.DEVNULL):
    """Gives the admin of a new server, which writes its log and its mail to `log`."""
    with tempfile.TemporaryDirectory() as folder:
        admin = {"ADMIN_EMAIL": LOGIN["email"], "ADMIN_PASSWORD": LOGIN["password"]}
        settings = {**os.environ, **admin, "DATA": folder, "SMTP": "log"}
        process = subprocess.Popen([os.environ["PROGRAM"]], env=settings, stdout=log, stderr=log)
        try:
            yield sign_in()
        finally:
            process.terminate()
            process.wait()
