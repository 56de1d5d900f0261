"""Drives a real Chromium, for scripts that time the page. A scene can't, since its clock is simulated."""
import json
import os
import select
import shutil
import signal
import subprocess
import sys
import tempfile
import time
from contextlib import contextmanager
from pathlib import Path

from harness import PORT

SITE = f"http://127.0.0.1:{PORT}"
PATIENCE = 60  # seconds


class Tab:
    """Speaks the DevTools protocol, whose messages are JSON that ends in a zero byte."""

    def __init__(self, process):
        self.process, self.unread, self.sent_count, self.session = process, b"", 0, {}
        target = self.send("Target.createTarget", url="about:blank")
        self.session = self.send("Target.attachToTarget", flatten=True, **target)

    def send(self, method, **params):
        self.sent_count += 1
        request = {"id": self.sent_count, "method": method, "params": params, **self.session}
        self.process.stdin.write(json.dumps(request).encode() + b"\0")
        while (reply := self.receive()).get("id") != self.sent_count:
            pass
        assert "result" in reply, (method, reply)
        return reply["result"]

    def receive(self):
        while b"\0" not in self.unread:
            assert select.select([self.process.stdout], [], [], PATIENCE)[0], "The tab has stopped answering."
            more = self.process.stdout.read(65_536)
            assert more, "Chromium has ended."
            self.unread += more
        message, self.unread = self.unread.split(b"\0", 1)
        return json.loads(message)

    def evaluate(self, script):
        outcome = self.send("Runtime.evaluate", expression=script, returnByValue=True)
        assert "exceptionDetails" not in outcome, (script, outcome)
        return outcome["result"].get("value")

    def wait_until(self, condition):
        deadline = time.monotonic() + PATIENCE
        while not self.evaluate(f"Boolean({condition})"):
            assert time.monotonic() < deadline, f"It never happened that {condition}"
            time.sleep(0.05)

    def visit(self, client, path):
        name, value = client.cookie.split("=", 1)
        self.send("Network.setCookie", name=name, value=value, url=SITE, secure=name.startswith("__"))
        self.send("Page.navigate", url=SITE + path)
        self.wait_until(f"location.pathname == {json.dumps(path)} && document.readyState == 'complete'")

    def texts(self, selector):
        return self.evaluate(f"{matches(selector)}.map(it => it.textContent)")

    def wait_for(self, selector, text):
        self.wait_until(f"{matches(selector)}.some(it => it.textContent.includes({json.dumps(text)}))")

    def click(self, name):
        self.wait_until(control(name))
        self.evaluate(f"{control(name)}.click()")

    def type(self, name, text):
        self.wait_until(control(name))
        self.evaluate(f"{control(name)}.select()")
        self.send("Input.insertText", text=text)


def matches(selector):
    return f"[...document.querySelectorAll({json.dumps(selector)})]"


def control(name):
    return f"{matches('a, button, input')}.find(it => (it.ariaLabel ?? it.textContent) == {json.dumps(name)})"


@contextmanager
def new_tab():
    """It has a browser of its own, with nothing cached. With no Chromium, the script is skipped."""
    program = shutil.which(os.environ.get("CHROME") or os.environ.get("CHROME_PATH") or "chromium")
    if not program:
        Path(os.environ["SKIP_FILE"]).write_text("It needs Chromium.")
        sys.exit()

    # Chromium takes its requests on descriptor 3, and replies on 4.
    with tempfile.TemporaryDirectory(ignore_cleanup_errors=True) as profile:
        flags = ["--headless", "--no-sandbox", "--remote-debugging-pipe", f"--user-data-dir={profile}"]
        process = subprocess.Popen(
            ["sh", "-c", 'exec "$@" 3<&0 4>&1 >/dev/null 2>&1', "sh", program, *flags],
            stdin=subprocess.PIPE, stdout=subprocess.PIPE, bufsize=0, start_new_session=True,
        )
        try:
            yield Tab(process)
        finally:
            os.killpg(process.pid, signal.SIGKILL)
            process.wait()
