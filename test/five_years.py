#!/usr/bin/env python3
"""Enters five years of one restaurant's shifts into the built server, and restarts it.

The standings then have to equal those that are worked out here, with exact fractions, and a long
argument mustn't make a query slow.
"""
import contextlib
import datetime
import http.client
import json
import os
import random
import re
import subprocess
import tempfile
import time
from collections import defaultdict
from fractions import Fraction
from itertools import combinations
from pathlib import Path

PORT = int(os.environ["PORT"])
PASSWORD = "a-long-test-password"
DAYPARTS = ["breakfast", "lunch", "dinner", "late"]


class Person:
    def __init__(self):
        self.cookie = ""

    def post(self, export, arguments):
        headers = {"content-type": "application/json", "cookie": self.cookie}
        request = json.dumps(arguments, ensure_ascii=False).encode()
        with contextlib.closing(http.client.HTTPConnection("127.0.0.1", PORT, timeout=60)) as server:
            server.request("POST", f"/_calls/{export}", request, headers)
            reply = server.getresponse()
            return reply, reply.read()

    def call(self, export, **arguments):
        reply, body = self.post(export, arguments)
        assert reply.status == 200, (export, reply.status, body)
        self.cookie = reply.getheader("set-cookie", self.cookie).split(";")[0]
        return json.loads(body)


def wait_for(find):
    for _ in range(600):
        with contextlib.suppress(ConnectionError):
            if found := find():
                return found
        time.sleep(0.1)
    raise TimeoutError("the server didn't answer within a minute")


def signed_in(email):
    person = Person()
    person.call("account/sign_in", email=email, password=PASSWORD)
    return person


@contextlib.contextmanager
def serving(folder):
    """Runs the server, and gives its admin."""
    settings = {
        "DATA": str(folder / "data"),
        "ADMIN_EMAIL": "admin@example.com",
        "ADMIN_PASSWORD": PASSWORD,
        "SMTP": "log",
    }
    with open(folder / "log", "a") as log:
        server = subprocess.Popen(os.environ["PROGRAM"], env=os.environ | settings, stdout=log, stderr=log)
    try:
        yield wait_for(lambda: signed_in("admin@example.com"))
    finally:
        server.kill()
        server.wait()


def add_crew(admin, folder, restaurant, number):
    """Returns the crew's id, and its leader."""
    details = {"name": f"Crew {number}", "color": "mint"}
    crew = admin.call("crews/add", restaurant_id=restaurant, details=details)
    email = f"leader{number}@example.com"
    job = {"role": "leader", "restaurant_id": restaurant, "crew_id": crew}
    admin.call("people/invite", name="Leader", email=email, job=job)
    [code] = wait_for(lambda: re.findall(r"/reset#([\w.-]+)", (folder / "log").read_text())[number:])
    Person().call("reset/set_password", code=code, password=PASSWORD)
    return crew, signed_in(email)


def work_five_years(admin, crews):
    """Returns each slot's shifts, as pairs of a crew and its share of remakes."""
    dice, slots = random.Random(1), defaultdict(list)
    for day in range(5 * 365):
        date = datetime.date(2020, 1, 1) + datetime.timedelta(day)
        for daypart in DAYPARTS:
            crew, leader = dice.choice(crews)
            served, remade = dice.randint(50, 500), dice.randint(0, 20)
            report = {"date": str(date), "daypart": daypart, "served": served, "remade": remade}
            shift = leader.call("shifts/add", crew_id=crew, report=report)
            admin.call("reviews/verify", seen={"id": shift, "report": report, "status": "waiting"})
            slots[date.weekday(), daypart].append((crew, Fraction(remade, served)))
    return slots


def play_every_pair(slots):
    records = defaultdict(lambda: {"wins": 0, "draws": 0, "losses": 0})
    for shifts in slots.values():
        for (better, lower), (worse, higher) in combinations(sorted(shifts, key=lambda it: it[1]), 2):
            if better != worse:
                records[better]["draws" if lower == higher else "wins"] += 1
                records[worse]["draws" if lower == higher else "losses"] += 1
    return records


def timed(person, export, **arguments):
    began = time.monotonic()
    result = person.call(export, **arguments)
    print(f"{export} took {1000 * (time.monotonic() - began):.0f} ms")
    return result


def check_is_quick(person, export, arguments, limit):
    """Takes the best of five tries, so that a busy machine doesn't fail it."""
    for _ in range(5):
        began = time.monotonic()
        reply, body = person.post(export, arguments)
        took = time.monotonic() - began
        assert reply.status in (200, 400, 404, 413), (export, reply.status, body)
        if took <= limit:
            return
    raise AssertionError(f"{export} took {took:.2f} s with {len(str(arguments))} characters")


def check_long_arguments(leader, restaurant, crew):
    check_is_quick(leader, "restaurants/time_zones", {"search": "é" * 900_000}, 1)
    near_misses = ",".join(f"crew:{crew[:-6]}{number:06}" for number in range(50_000))
    check_is_quick(leader, "shift_lists/log", {"restaurant_id": restaurant, "query": {"filter": near_misses}}, 1)


def main(folder):
    with serving(folder) as admin:
        restaurant = admin.call("restaurants/add", details={"name": "Harbor", "time_zone": "UTC"})
        crews = [add_crew(admin, folder, restaurant, number) for number in range(4)]
        expected = play_every_pair(work_five_years(admin, crews))

    with serving(folder) as admin:
        overview = timed(admin, "standings/overview", restaurant_id=restaurant)
        assert {it["crew"]["id"]: it["record"] for it in overview["standings"]} == expected

        crew = crews[0][0]
        sheet = timed(admin, "standings/crew_sheet", crew_id=crew)
        for parts in (sheet["rivalries"], sheet["shifts"]):
            for outcome, count in expected[crew].items():
                assert sum(part["record"][outcome] for part in parts) == count

        assert len(timed(admin, "week/summaries", restaurant_id=restaurant)) == 28
        check_long_arguments(crews[0][1], restaurant, crew)


with tempfile.TemporaryDirectory() as temporary:
    main(Path(temporary))
