"""What the scripts share: starting the built server, and calling it as the page would."""
import http.client
import json
import os
import re
import subprocess
import time
import uuid
from contextlib import contextmanager
from fractions import Fraction
from pathlib import Path

PORT = int(os.environ["PORT"])
PASSWORD = "a-long-test-password"
LOG = Path("server.log")


class Client:
    def __init__(self):
        self.connection = http.client.HTTPConnection("127.0.0.1", PORT, timeout=30)
        self.cookie = ""

    def call(self, path, /, **arguments):
        headers = {
            "Content-Type": "application/json",
            "Origin": f"http://127.0.0.1:{PORT}",
            "Cookie": self.cookie,
            "Idempotency-Key": str(uuid.uuid4()),
        }
        self.connection.request("POST", f"/_calls/{path}", json.dumps(arguments, default=float), headers)
        reply = self.connection.getresponse()
        body = reply.read()
        assert reply.status == 200, (path, reply.status, body)
        self.cookie = reply.getheader("Set-Cookie", self.cookie).split(";")[0]
        return json.loads(body, parse_float=Fraction)


def wait_for(find):
    for _ in range(600):
        if found := find():
            return found
        time.sleep(0.05)
    raise TimeoutError(LOG.read_text())


def is_healthy():
    connection = http.client.HTTPConnection("127.0.0.1", PORT, timeout=5)
    try:
        connection.request("GET", "/healthz")
        return connection.getresponse().status == 200
    except ConnectionError:
        return False


@contextmanager
def server(**settings):
    with LOG.open("w") as log:
        process = subprocess.Popen([os.environ["PROGRAM"]], env=os.environ | settings, stdout=log, stderr=log)
    try:
        wait_for(is_healthy)
        yield
    finally:
        process.kill()
        process.wait()


def signed_in(name):
    client = Client()
    client.call("account/sign_in", email=f"{name}@example.com", password=PASSWORD)
    return client


@contextmanager
def new_yard():
    """Starts the server with its first admin, and gives that admin's client. Mail goes to the log."""
    with server(ADMIN_EMAIL="admin@example.com", ADMIN_PASSWORD=PASSWORD, SMTP="log"):
        yield signed_in("admin")


def invite(admin, name):
    """Takes their link from the log, where a new yard puts its mail."""
    already_logged = len(LOG.read_text())
    admin.call("people/invite", name=name, email=f"{name}@example.com", role="trainee")
    link = wait_for(lambda: re.search(r"/reset#([\w.-]+)", LOG.read_text()[already_logged:]))
    Client().call("reset/set_password", code=link[1], password=PASSWORD)
    return signed_in(name)


def kind_ids(admin):
    """By the kinds' names."""
    return {kind["details"]["name"]: kind["id"] for kind in admin.call("kinds/list")}


def add_sale(admin, day="2020-03-02", unit="kg"):
    """Its usual day has passed, so its screen offers Finish sale."""
    return admin.call("sales/add", details={"title": "Store sale", "day": day}, unit=unit)


def list_lots(admin, sale_id, kind_id, numbers, head=None, note=""):
    """Lists a lot for each number in a range, 50 at a time, which is the most that one call takes."""
    for first in numbers[::50]:
        run = {"kind_id": kind_id, "first": first, "count": min(50, numbers.stop - first), "head": head, "note": note}
        admin.call("lots/add", sale_id=sale_id, run=run)
