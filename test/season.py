#!/usr/bin/env python3
"""Runs a season of sales through the built server, and checks its standings against a plain model.

The season is untidy: estimates are skipped, changed and taken back, lots are left open or waiting,
and old lots are corrected, recounted, withdrawn and moved to other kinds. Some sign-offs are revoked,
and some sales are finished in one go. The model is written from NOTES.md.

It also checks that the server starts with no settings and no data, and prints how long the heaviest
query takes. Pass a number of sales to try a longer history.
"""
import datetime
import math
import random
import statistics
import sys
import time
from collections import Counter
from concurrent.futures import ThreadPoolExecutor
from dataclasses import dataclass, field
from fractions import Fraction

from harness import add_sale, invite, list_lots, new_yard, server, signed_in

SALES = int(sys.argv[1]) if len(sys.argv) > 1 else 6
TRAINEES = 8
LOTS_OF_EACH_KIND = 10


# The model. Weights and percentages are exact fractions.


@dataclass
class Lot:
    id: str
    sale_id: str
    kind_id: str
    head: int
    true_weight: Fraction  # in all, as is the reading
    stage: str = "open"
    reading: Fraction | None = None
    estimates: dict = field(default_factory=dict)  # by trainee's name

    def average(self):
        return self.reading / self.head


def shown_error(estimate, reading, margin):
    exact = (estimate - reading) / reading * 100
    size = Fraction(math.floor(abs(exact) * 10 + Fraction(1, 2)), 10)
    if abs(exact) > margin:
        size = max(size, margin + Fraction(1, 10))
    return size if exact > 0 else -size


def passes(outcomes):
    """Each outcome is True if it's close, False if it's a miss, and None if it's waiting."""
    return len(outcomes) == 10 and outcomes.count(True) >= 8


def record_of(season, name, kind_id):
    return [
        lot for lot in season.closed_in_order
        if lot.kind_id == kind_id and lot.stage != "withdrawn" and name in lot.estimates
    ]


def outcome(lot, name, margin):
    return lot.reading and abs(lot.estimates[name] - lot.average()) * 100 <= margin * lot.average()


def stands(name, kind_id, ten, margin):
    return passes([lot.kind_id == kind_id and lot.stage == "weighed" and outcome(lot, name, margin) for lot in ten])


def expected_sign_off(season, name, kind_id):
    ten, margin = season.earned.get((name, kind_id), ([], None))
    if not stands(name, kind_id, ten, margin):
        return None
    sale_id = ten[-1].sale_id
    return {"lot_ids": [lot.id for lot in ten], "margin": margin, "sale_id": sale_id, "day": season.days[sale_id]}


def expected_slip(name, latest, margin, sign_off):
    def misses_at(percentage):
        return [outcome(lot, name, percentage) for lot in latest].count(False)

    if not sign_off or misses_at(margin) < 3:
        return None
    return "form" if misses_at(sign_off["margin"]) >= 3 else "tighter_standard"


def side_of(errors):
    if not errors:
        return None
    if len(errors) < 5:
        return "too_soon"
    for side, sign in ("heavy", 1), ("light", -1):
        share = Fraction(sum(error * sign > 0 for error in errors), len(errors))
        if share >= Fraction(7, 10) and statistics.median(errors) * sign >= 2:
            return side
    return "neither"


def expected_standing(season, name, kind_id):
    margin = season.margins[kind_id]
    lots = record_of(season, name, kind_id)
    outcomes = [outcome(lot, name, margin) for lot in lots]
    errors = [lot.reading and shown_error(lot.estimates[name], lot.average(), margin) for lot in lots[-10:]]
    fewest = 0 if None in outcomes else 1  # It takes a reading to earn a sign-off.
    sign_off = expected_sign_off(season, name, kind_id)
    return {
        "margin": margin,
        "latest": [(lot.id, error) for lot, error in zip(lots[-10:], errors)],
        "close_count": outcomes[-10:].count(True),
        "to_go": next(more for more in range(fewest, 11) if passes((outcomes + [True] * more)[-10:])),
        "side": side_of([error for error in errors if error is not None]),
        "sign_off": sign_off,
        "slip": expected_slip(name, lots[-10:], margin, sign_off),
    }


def shown_standing(standing):
    """The same parts of what the server sent."""
    sign_off = standing.get("sign_off")
    return {
        "margin": standing["margin"],
        "latest": [(trial["lot_id"], trial.get("mark", {}).get("error")) for trial in standing["latest"]],
        "close_count": standing["close_count"],
        "to_go": standing["to_go"],
        "side": standing.get("lean", {}).get("side"),
        "sign_off": sign_off and {part: sign_off[part] for part in ("lot_ids", "margin", "sale_id", "day")},
        "slip": standing.get("slip"),
    }


class Season:
    """Does each thing both on the server and in the model."""

    def __init__(self, admin, trainees):
        self.admin, self.trainees = admin, trainees
        self.chance = random.Random(1)
        admin.call("kinds/add_usual")
        self.kind_names = {kind["id"]: kind["details"]["name"] for kind in admin.call("kinds/list")}
        self.margins = dict.fromkeys(self.kind_names, Fraction(5))
        self.days = {}  # by sale's id
        self.lots = []
        self.closed_in_order = []
        self.earned = {}  # the ten lots and the percentage, by trainee's name and kind's id
        self.signed_off = set()  # as of the last check
        self.happened = Counter()

    def sometimes(self, event, odds):
        does_happen = self.chance.random() < odds
        self.happened[event] += does_happen
        return does_happen

    def seen(self, lot):
        return self.admin.call("board/sheet", lot_id=lot.id)["entry"]

    def start_sale(self):
        # The days are in no order, since it's the order of closing that counts.
        day = str(datetime.date(2027, 3, 1) + datetime.timedelta(self.chance.randrange(300)))
        unit = self.chance.choice(["kg", "lb"])
        sale_id = add_sale(self.admin, day, unit)
        self.days[sale_id] = day
        kind_ids = list(self.kind_names)
        heads = [self.chance.choice([1, 7, 30]) for _ in kind_ids]
        for i, kind_id in enumerate(kind_ids):
            first = 1 + i * LOTS_OF_EACH_KIND
            list_lots(self.admin, sale_id, kind_id, range(first, first + LOTS_OF_EACH_KIND), head=heads[i])
        for i, line in enumerate(self.admin.call("board/lines", sale_id=sale_id)):
            kind_id, head = kind_ids[i // LOTS_OF_EACH_KIND], heads[i // LOTS_OF_EACH_KIND]
            weight = Fraction(self.chance.randint(400 * head, 7000 * head), 10)
            self.lots.append(Lot(line["entry"]["listing"]["id"], sale_id, kind_id, head, weight))

    def guess(self, lot, skill):
        """Trainees lean light, lean neither way or lean heavy, and the later ones are wilder."""
        ratio = self.chance.gauss(1 + (skill % 3 - 1) * 0.025, 0.03 + skill / 150)
        return Fraction(round(lot.true_weight / lot.head * ratio * 10), 10)

    def take_estimates(self, lot, pool):
        listing, saves = self.seen(lot)["listing"], {}
        for skill, name in enumerate(self.trainees):
            if self.sometimes("an estimate is skipped", 0.1):
                continue
            saves[name] = [self.guess(lot, skill)]
            if self.sometimes("an estimate is changed", 0.05):
                saves[name].append(self.guess(lot, skill))
            if self.sometimes("an estimate is taken back", 0.03):
                saves[name].append(None)

        def send(name):
            for weight in saves[name]:
                change = {"was": lot.estimates.pop(name, None), "now": weight}
                self.trainees[name].call("estimates/save", seen=listing, change=change)
                if weight:
                    lot.estimates[name] = weight

        list(pool.map(send, saves))

    def close(self, lot):
        self.admin.call("scale/close", seen=self.seen(lot))
        lot.stage = "closed"
        self.closed_in_order.append(lot)

    def give_sign_offs(self, lot, kind_id):
        for name in lot.estimates:
            lots = record_of(self, name, kind_id)
            while lots and lots[-1].stage != "weighed":
                lots.pop()
            deciding = lots[-10:], self.margins[kind_id]
            if not expected_sign_off(self, name, kind_id) and stands(name, kind_id, *deciding):
                self.earned[name, kind_id] = deciding

    def weigh(self, lot):
        is_mistyped = self.sometimes("a reading is mistyped", 0.05)
        lot.stage, lot.reading = "weighed", lot.true_weight + (100 if is_mistyped else 0)
        self.admin.call("scale/weigh", seen=self.seen(lot), weight=lot.reading)
        self.give_sign_offs(lot, lot.kind_id)

    def correct(self, lot):
        self.admin.call("scale/correct", id=lot.id, seen_head=lot.head, change={"was": lot.reading, "now": lot.true_weight})
        lot.reading = lot.true_weight
        self.give_sign_offs(lot, lot.kind_id)

    def withdraw(self, lot):
        self.admin.call("scale/withdraw", seen=self.seen(lot))
        had_closed, lot.stage = lot.stage != "open", "withdrawn"
        if had_closed:
            self.give_sign_offs(lot, lot.kind_id)

    def finish(self, sale_id):
        left = [lot for lot in self.lots if lot.sale_id == sale_id and lot.stage in ("open", "closed")]
        if not left:
            return
        shown = self.admin.call("leftovers/list", sale_id=sale_id)
        waiting = [lot for lot in left if lot.stage == "closed"]
        assert {it["id"]: it["is_waiting"] for it in shown} == {lot.id: lot in waiting for lot in left}
        self.admin.call("leftovers/withdraw", sale_id=sale_id, seen=shown)
        for lot in left:
            self.happened[f"a lot that's {lot.stage} is left over"] += 1
            lot.stage = "withdrawn"
        for lot in waiting:
            self.give_sign_offs(lot, lot.kind_id)

    def change_kind(self, lot):
        was = {"kind_id": lot.kind_id, "head": lot.head, "note": ""}
        lot.kind_id = self.chance.choice([other for other in self.kind_names if other != lot.kind_id])
        self.admin.call("lots/update", id=lot.id, change={"was": was, "now": was | {"kind_id": lot.kind_id}})
        if lot.stage in ("closed", "weighed"):
            self.give_sign_offs(lot, was["kind_id"])
            self.give_sign_offs(lot, lot.kind_id)

    def recount(self, lot):
        was = {"kind_id": lot.kind_id, "head": lot.head, "note": ""}
        lot.head += self.chance.choice([-1, 1]) if lot.head > 1 else 1
        self.admin.call("lots/update", id=lot.id, change={"was": was, "now": was | {"head": lot.head}})
        if lot.stage == "weighed":
            self.give_sign_offs(lot, lot.kind_id)

    def change_margin(self, kind_id):
        was = {"name": self.kind_names[kind_id], "margin": self.margins[kind_id]}
        self.margins[kind_id] = Fraction(self.chance.randint(30, 80), 10)
        self.admin.call("kinds/update", id=kind_id, change={"was": was, "now": was | {"margin": self.margins[kind_id]}})

    def run_sale(self, pool):
        """Sells the day's lots, and any that an earlier sale left open, in no order."""
        self.start_sale()
        open_lots = [lot for lot in self.lots if lot.stage == "open"]
        for lot in self.chance.sample(open_lots, len(open_lots)):
            self.take_estimates(lot, pool)
            if self.sometimes("a lot is left open", 0.06):
                continue
            self.close(lot)
            if not self.sometimes("a lot is left waiting", 0.1):
                self.weigh(lot)

    def mend_mistakes(self):
        """Goes back over the latest two sales' lots, in no order."""
        recent = self.lots[-2 * LOTS_OF_EACH_KIND * len(self.kind_names):]
        for lot in self.chance.sample(recent, len(recent)):
            if self.sometimes("a lot changes kind", 0.04):
                self.change_kind(lot)
            if self.sometimes("a lot is recounted", 0.06):
                self.recount(lot)
            if lot.stage == "withdrawn":
                continue
            if self.sometimes(f"a lot that's {lot.stage} is withdrawn", 0.03 if lot.reading else 0.2):
                self.withdraw(lot)
            elif lot.stage == "closed" and self.sometimes("a lot is weighed late", 0.6):
                self.weigh(lot)
            elif lot.reading not in (None, lot.true_weight) and self.sometimes("a reading is corrected", 0.7):
                self.correct(lot)
        for sale_id in list(self.days)[-2:]:
            if self.sometimes("a sale is finished", 0.3):
                self.finish(sale_id)
        for kind_id in self.kind_names:
            if self.sometimes("a percentage changes", 0.3):
                self.change_margin(kind_id)
        for row in self.admin.call("roster/list"):
            for standing in row["standings"]:
                if "sign_off" in standing and self.sometimes("a sign-off is revoked", 0.05):
                    self.admin.call("sign_off/revoke", seen=standing["sign_off"]["id"])
                    del self.earned[row["name"], standing["kind_id"]]

    def check(self):
        """Compares the roster with the model, and then with what each trainee is shown."""
        roster = self.admin.call("roster/list")
        assert sorted(row["name"] for row in roster) == sorted(self.trainees)
        signed_off = set()
        for row in roster:
            name, earned = row["name"], []
            assert [standing["kind_id"] for standing in row["standings"]] == list(self.kind_names)
            for standing in row["standings"]:
                shown, expected = shown_standing(standing), expected_standing(self, name, standing["kind_id"])
                assert shown == expected, (name, standing["kind"], shown, expected)
                self.happened[f"the lean is {expected['side']}"] += 1
                self.happened[f"a slip is blamed on {expected['slip']}"] += 1
                if expected["sign_off"]:
                    signed_off.add((name, standing["kind_id"]))
                    earned.append((expected["sign_off"]["sale_id"], standing["kind"]))
            assert row["sign_off_count"] == len(earned), name
            self.check_own_screens(row, earned)
        self.happened["a sign-off is earned"] += len(signed_off - self.signed_off)
        self.happened["a sign-off is lost"] += len(self.signed_off - signed_off)
        self.signed_off = signed_off

    def check_own_screens(self, row, earned):
        trainee = self.trainees[row["name"]]
        own = trainee.call("progress/report", trainee_id=row["id"])["standings"]
        assert list(map(shown_standing, own)) == list(map(shown_standing, row["standings"])), row["name"]
        for sale_id in list(self.days)[-6:]:
            kinds = [kind for earned_at, kind in earned if earned_at == sale_id]
            assert trainee.call("progress/earned_at", sale_id=sale_id) == kinds, row["name"]


def check_variety(season):
    """The comparison would show little if something never came up."""
    leans = [f"the lean is {side}" for side in ("heavy", "light", "neither")]
    withdrawals = [f"a lot that's {stage} is withdrawn" for stage in ("open", "closed", "weighed")]
    leftovers = [f"a lot that's {stage} is left over" for stage in ("open", "closed")]
    slips = [f"a slip is blamed on {cause}" for cause in ("form", "tighter_standard")]
    repairs = ["a lot is weighed late", "a reading is corrected"]
    for event in [*season.happened, *leans, *withdrawals, *leftovers, *slips, *repairs]:
        assert season.happened[event] > 0, f"It never happened that {event}."
    assert 0 < len(season.signed_off) < TRAINEES * len(season.kind_names), "some should be signed off, and some not"


def time_roster(season):
    started = time.monotonic()
    season.admin.call("roster/list")
    elapsed_ms = (time.monotonic() - started) * 1000
    print(f"The roster took {elapsed_ms:.0f} ms for {sum(len(lot.estimates) for lot in season.lots)} estimates.")


with server():
    pass

with new_yard() as admin, ThreadPoolExecutor(TRAINEES) as pool:
    season = Season(admin, {f"trainee{i}": invite(admin, f"trainee{i}") for i in range(TRAINEES)})
    for _ in range(SALES):
        season.run_sale(pool)
        season.check()
        season.mend_mistakes()
        season.check()

# That server was killed, so this one reads everything back from the disk.
with server():
    season.admin = signed_in("admin")
    season.trainees = {name: signed_in(name) for name in season.trainees}
    season.check()
    time_roster(season)

check_variety(season)
