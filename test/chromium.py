"""Drives one tab of a headless Chromium, over a pipe."""
import contextlib
import json
import os
import shutil
import subprocess
import tempfile
import time
from pathlib import Path

NAMES = ["chromium", "chromium-browser", "google-chrome", "chrome-headless-shell"]
DRY_DISTANCE = "document.querySelector('.driest .figure')?.textContent"
SHIFTED_CLOCK = """
window.daysAhead = %d
const trueNow = Date.now
Date.now = () => trueNow() + window.daysAhead * 86400000
"""


def find():
    named = os.environ.get("CHROME") or os.environ.get("CHROME_PATH")
    return named or next(filter(None, map(shutil.which, NAMES)), None)


def find_or_skip():
    """Without Chromium, this ends the script, and has `stet test` count it as skipped."""
    if program := find():
        return program
    Path(os.environ["SKIP_FILE"]).write_text("Chromium isn't installed")
    raise SystemExit(0)


class Tab:
    def __init__(self, process):
        self.process, self.sent, self.unread, self.session = process, 0, b"", {}
        target = self.send("Target.createTarget", url="about:blank")
        self.session = self.send("Target.attachToTarget", flatten=True, **target)

    def send(self, method, **params):
        self.sent += 1
        request = {"id": self.sent, "method": method, "params": params, **self.session}
        self.process.stdin.write(json.dumps(request).encode() + b"\0")
        self.process.stdin.flush()
        while (reply := self.receive()).get("id") != self.sent:
            pass
        assert "error" not in reply, (method, reply)
        return reply["result"]

    def receive(self):
        while b"\0" not in self.unread:
            more = self.process.stdout.read1()
            assert more, "Chromium has stopped"
            self.unread += more
        message, self.unread = self.unread.split(b"\0", 1)
        return json.loads(message)

    def run(self, script):
        options = {"returnByValue": True, "awaitPromise": True}
        reply = self.send("Runtime.evaluate", expression=script, **options)
        assert "exceptionDetails" not in reply, reply
        return reply["result"].get("value")

    def wait_for(self, script):
        deadline = time.monotonic() + 30
        while not self.run(f"Boolean({script})"):
            assert time.monotonic() < deadline, f"it never came true that {script}"
            time.sleep(0.02)

    def press(self, label):
        """Presses the first button or link whose name begins with `label`, once it's enabled."""
        is_it = f"it => (it.ariaLabel ?? it.textContent).trim().startsWith({json.dumps(label)})"
        control = f"[...document.querySelectorAll('a, button')].find({is_it})"
        self.wait_for(f"{control}?.matches(':not(:disabled)')")
        self.run(f"{control}.click()")

    def resize(self, width):
        size = {"width": width, "height": 800, "deviceScaleFactor": 1, "mobile": False}
        self.send("Emulation.setDeviceMetricsOverride", **size)

    def shift_clock(self, days):
        """Puts the clock of each later page ahead, by whatever its `window.daysAhead` then says."""
        self.send("Page.enable")
        self.send("Page.addScriptToEvaluateOnNewDocument", source=SHIFTED_CLOCK % days)


@contextlib.contextmanager
def open_tab(program):
    with tempfile.TemporaryDirectory(ignore_cleanup_errors=True) as profile:
        # Chromium won't run as root with its sandbox, and this only shows our own page.
        flags = ["--no-sandbox"] if os.getuid() == 0 else []
        flags += ["--headless", "--hide-scrollbars", "--force-prefers-reduced-motion"]
        flags += ["--disable-background-networking", f"--user-data-dir={profile}"]

        # It takes commands on descriptor 3, and answers on 4.
        shell = 'exec "$0" --remote-debugging-pipe "$@" 3<&0 4>&1 </dev/null >/dev/null 2>&1'
        pipes = {"stdin": subprocess.PIPE, "stdout": subprocess.PIPE}
        process = subprocess.Popen(["sh", "-c", shell, program, *flags], **pipes)
        try:
            yield Tab(process)
        finally:
            process.terminate()
            process.wait()
