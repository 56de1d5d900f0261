#!/usr/bin/env python3
"""Runs a season of sales through the built server, and checks its sign-offs against a plain model.

It also checks that the server starts with no settings and no data, and prints how long the heaviest
query takes. Pass a number of sales to try a longer history.
"""
import http.client
import json
import os
import random
import re
import subprocess
import sys
import time
import uuid
from concurrent.futures import ThreadPoolExecutor
from contextlib import contextmanager
from pathlib import Path

PORT = int(os.environ["PORT"])
PASSWORD = "a-long-test-password"
LOG = Path("server.log")
SALES = int(sys.argv[1]) if len(sys.argv) > 1 else 6
TRAINEES = 8
LOTS_OF_EACH_KIND = 10


class Client:
    def __init__(self):
        self.connection = http.client.HTTPConnection("127.0.0.1", PORT, timeout=30)
        self.cookie = ""

    def call(self, path, /, **arguments):
        headers = {
            "Content-Type": "application/json",
            "Origin": f"http://127.0.0.1:{PORT}",
            "Cookie": self.cookie,
            "Idempotency-Key": str(uuid.uuid4()),
        }
        self.connection.request("POST", f"/_calls/{path}", json.dumps(arguments), headers)
        reply = self.connection.getresponse()
        body = reply.read()
        assert reply.status == 200, (path, reply.status, body)
        self.cookie = reply.getheader("Set-Cookie", self.cookie).split(";")[0]
        return json.loads(body)


def wait_for(find):
    for _ in range(600):
        if found := find():
            return found
        time.sleep(0.05)
    raise TimeoutError(LOG.read_text())


def is_healthy():
    connection = http.client.HTTPConnection("127.0.0.1", PORT, timeout=5)
    try:
        connection.request("GET", "/healthz")
        return connection.getresponse().status == 200
    except ConnectionError:
        return False


@contextmanager
def server(**settings):
    with LOG.open("w") as log:
        process = subprocess.Popen([os.environ["PROGRAM"]], env=os.environ | settings, stdout=log, stderr=log)
    try:
        wait_for(is_healthy)
        yield
    finally:
        process.kill()
        process.wait()


def signed_in(email):
    client = Client()
    client.call("account/sign_in", email=email, password=PASSWORD)
    return client


def invite(admin, name):
    """With SMTP=log, the server logs the link that it would have sent."""
    already_logged = len(LOG.read_text())
    admin.call("people/invite", name=name, email=f"{name}@example.com", role="trainee")
    link = wait_for(lambda: re.search(r"/reset#([\w.-]+)", LOG.read_text()[already_logged:]))
    Client().call("reset/set_password", code=link[1], password=PASSWORD)
    return signed_in(f"{name}@example.com")


def list_sale(admin, kinds):
    sale_id = admin.call("sales/add", details={"title": "Store sale", "day": "2027-03-01"}, unit="kg")
    for i, kind in enumerate(kinds):
        run = {"kind_id": kind["id"], "first": 1 + i * LOTS_OF_EACH_KIND, "count": LOTS_OF_EACH_KIND, "note": ""}
        admin.call("lots/add", sale_id=sale_id, run=run)
    return [line["entry"]["listing"] for line in admin.call("board/lines", sale_id=sale_id)]


def run_season(admin, trainees):
    """Returns whether each estimate was close, in order, by trainee and kind."""
    chance, outcomes = random.Random(1), {}
    admin.call("kinds/add_usual")
    with ThreadPoolExecutor(TRAINEES) as pool:
        for _ in range(SALES):
            lots = list_sale(admin, admin.call("kinds/list"))
            for lot in chance.sample(lots, len(lots)):
                weight = chance.randint(40, 700)
                guesses = {
                    name: round(weight * chance.gauss(1, 0.04 + i / 100)) for i, name in enumerate(trainees)
                }
                list(pool.map(
                    lambda name: trainees[name].call("estimates/save", seen=lot, change={"now": guesses[name]}),
                    trainees,
                ))
                admin.call("scale/close", seen={"listing": lot, "stage": "open"})
                admin.call("scale/weigh", seen={"listing": lot, "stage": "closed"}, weight=weight)
                for name, guess in guesses.items():
                    outcomes.setdefault((name, lot["kind"]), []).append(abs(guess - weight) * 20 <= weight)
    return outcomes


def check_roster(admin, outcomes):
    started = time.monotonic()
    roster = admin.call("roster/list")
    elapsed_ms = (time.monotonic() - started) * 1000
    assert len(roster) == TRAINEES
    verdicts = set()
    for trainee in roster:
        for standing in trainee["standings"]:
            close = outcomes[trainee["name"], standing["kind"]]
            earned = next((n for n in range(10, len(close) + 1) if sum(close[n - 10:n]) >= 8), None)
            assert (standing.get("sign_off") or {}).get("made") == earned, standing
            assert standing["close_count"] == sum(close[-10:]), standing
            verdicts.add(earned is None)
    assert verdicts == {True, False}, "some should be signed off, and some not"
    print(f"The roster took {elapsed_ms:.0f} ms for {sum(map(len, outcomes.values()))} estimates.")


with server():
    pass

with server(ADMIN_EMAIL="admin@example.com", ADMIN_PASSWORD=PASSWORD, SMTP="log"):
    admin = signed_in("admin@example.com")
    trainees = {f"trainee{i}": invite(admin, f"trainee{i}") for i in range(TRAINEES)}
    outcomes = run_season(admin, trainees)

# That server was killed, so this one reads everything back from the disk.
with server():
    check_roster(signed_in("admin@example.com"), outcomes)
