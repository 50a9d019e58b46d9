#!/usr/bin/env python3
"""Enters five years of one restaurant's shifts into the built server, and restarts it.

One leader moves all of their results away and fills the queue, and the results are put back. The
standings then have to equal those that are worked out here, with exact fractions. So does the final
result of a round that has all five years. Its gaps are counted too, and neither a round of a
thousand years nor a long argument may make a query slow.
"""
import contextlib
import datetime
import http.client
import json
import os
import random
import re
import subprocess
import tempfile
import time
from collections import defaultdict
from fractions import Fraction
from itertools import combinations
from pathlib import Path

PORT = int(os.environ["PORT"])
PASSWORD = "a-long-test-password"
DAYPARTS = ["breakfast", "lunch", "dinner", "late"]


class Person:
    def __init__(self):
        self.cookie = ""

    def post(self, export, arguments):
        headers = {"content-type": "application/json", "cookie": self.cookie}
        request = json.dumps(arguments, ensure_ascii=False).encode()
        with contextlib.closing(http.client.HTTPConnection("127.0.0.1", PORT, timeout=60)) as server:
            server.request("POST", f"/_calls/{export}", request, headers)
            reply = server.getresponse()
            return reply, reply.read()

    def call(self, export, **arguments):
        reply, body = self.post(export, arguments)
        assert reply.status == 200, (export, reply.status, body)
        self.cookie = reply.getheader("set-cookie", self.cookie).split(";")[0]
        return json.loads(body)


def wait_for(find):
    for _ in range(600):
        with contextlib.suppress(ConnectionError):
            if found := find():
                return found
        time.sleep(0.1)
    raise TimeoutError("the server didn't answer within a minute")


def signed_in(email):
    person = Person()
    person.call("account/sign_in", email=email, password=PASSWORD)
    return person


@contextlib.contextmanager
def serving(folder):
    """Runs the server, and gives its admin."""
    settings = {
        "DATA": str(folder / "data"),
        "ADMIN_EMAIL": "admin@example.com",
        "ADMIN_PASSWORD": PASSWORD,
        "SMTP": "log",
    }
    with open(folder / "log", "a") as log:
        server = subprocess.Popen(os.environ["PROGRAM"], env=os.environ | settings, stdout=log, stderr=log)
    try:
        yield wait_for(lambda: signed_in("admin@example.com"))
    finally:
        server.kill()
        server.wait()


def add_crew(admin, folder, restaurant, number):
    """Returns the crew's id, and its leader."""
    details = {"name": f"Crew {number}", "color": "mint"}
    crew = admin.call("crews/add", restaurant_id=restaurant, details=details)
    email = f"leader{number}@example.com"
    job = {"role": "leader", "restaurant_id": restaurant, "crew_id": crew}
    admin.call("people/invite", name="Leader", email=email, job=job)
    [code] = wait_for(lambda: re.findall(r"/reset#([\w.-]+)", (folder / "log").read_text())[number:])
    Person().call("reset/set_password", code=code, password=PASSWORD)
    return crew, signed_in(email)


def work_five_years(admin, crews):
    """Returns each slot's shifts, as pairs of a crew and its share of remakes."""
    dice, slots = random.Random(1), defaultdict(list)
    for day in range(5 * 365):
        date = datetime.date(2020, 1, 1) + datetime.timedelta(day)
        for daypart in DAYPARTS:
            crew, leader = dice.choice(crews)
            served, remade = dice.randint(50, 500), dice.randint(0, 20)
            report = {"date": str(date), "daypart": daypart, "served": served, "remade": remade}
            shift = leader.call("shifts/add", crew_id=crew, report=report)
            admin.call("reviews/verify", seen={"id": shift, "report": report, "status": "waiting"})
            slots[date.weekday(), daypart].append((crew, Fraction(remade, served)))
    return slots


def fill_queue(admin, restaurant, crew, leader):
    for day in range(201):
        date = datetime.date(2000, 1, 1) + datetime.timedelta(day)
        report = {"date": str(date), "daypart": "lunch", "served": 100, "remade": 0}
        reply, body = leader.post("shifts/add", {"crew_id": crew, "report": report})
        assert (reply.status == 200) if day < 200 else (b"200 or more shifts" in body), (day, body)
    assert len(timed(admin, "reviews/queue", restaurant_id=restaurant)) == 200


def move_every_result(crew, leader):
    """Returns how many there were."""
    shifts = leader.call("standings/crew_sheet", crew_id=crew)["shifts"]
    for shift in shifts:
        report = shift["report"]
        date = datetime.date.fromisoformat(report["date"]) - datetime.timedelta(5 * 365)
        moved = report | {"date": str(date), "remade": 0}
        leader.call("shifts/update", id=shift["id"], change={"was": report, "now": moved})
    return len(shifts)


def put_back_every_result(admin, restaurant):
    for listed in timed(admin, "reviews/queue", restaurant_id=restaurant):
        if listed["may_put_back"]:
            admin.call("reviews/put_back", seen={"shift": listed["shift"], "verified_as": listed["verified_as"]})


def play_every_pair(slots):
    records = defaultdict(lambda: {"wins": 0, "draws": 0, "losses": 0})
    for shifts in slots.values():
        for (better, lower), (worse, higher) in combinations(sorted(shifts, key=lambda it: it[1]), 2):
            if better != worse:
                records[better]["draws" if lower == higher else "wins"] += 1
                records[worse]["draws" if lower == higher else "losses"] += 1
    return records


def timed(person, export, **arguments):
    began = time.monotonic()
    result = person.call(export, **arguments)
    print(f"{export} took {1000 * (time.monotonic() - began):.0f} ms")
    return result


def add_round(admin, restaurant, name, first, last):
    terms = {"name": name, "dates": {"first": str(first), "last": str(last)}, "least_shifts": 999}
    return admin.call("rounds/add", restaurant_id=restaurant, terms=terms)


def close_earlier_weeks(admin, restaurant):
    for week in range(260):
        first = datetime.date(2010, 1, 1) + datetime.timedelta(weeks=week)
        round_id = add_round(admin, restaurant, f"Week {week}", first, first + datetime.timedelta(6))
        admin.call("closing/close", seen=admin.call("closing/preview", id=round_id)["to_confirm"])


def check_final_result(admin, restaurant, round_id, expected):
    timed(admin, "closing/close", seen=timed(admin, "closing/preview", id=round_id)["to_confirm"])
    overview = timed(admin, "standings/overview", restaurant_id=restaurant, period={"round": round_id})
    assert {it["crew"]["id"]: it["record"] for it in overview["standings"]} == expected

    shares = {crew: Fraction(2 * it["wins"] + it["draws"], sum(it.values())) for crew, it in expected.items()}
    latest = timed(admin, "rounds/list", restaurant_id=restaurant)[0]
    assert [crew["id"] for crew in latest["final"]["winners"]] == [max(shares, key=shares.get)]


def check_gaps(admin, restaurant, round_id, moved_count):
    # The five years' shifts stop two days short of the round's end.
    assert timed(admin, "gaps/of_round", id=round_id)["gaps"]["count"] == 8 + moved_count

    # The only shifts in this one are the 200 in the queue.
    first, last = datetime.date(1000, 1, 1), datetime.date(2009, 12, 31)
    long_id = add_round(admin, restaurant, "A thousand years", first, last)
    gaps = timed(admin, "gaps/of_round", id=long_id)["gaps"]
    assert gaps["count"] == 4 * ((last - first).days + 1) - 200
    assert len(gaps["latest"]) == 100 and gaps["has_earlier"]

    limit = 2 * seconds_for(admin, "gaps/of_round", {"id": round_id}) + 0.01
    assert any(seconds_for(admin, "gaps/of_round", {"id": long_id}) <= limit for _ in range(10))


def seconds_for(person, export, arguments):
    began = time.monotonic()
    reply, body = person.post(export, arguments)
    assert reply.status in (200, 400, 404, 413), (export, reply.status, body)
    return time.monotonic() - began


def long_texts(crew, size):
    """Gives texts of about that many bytes, which are slow to fold, to split or to compare."""
    yield "é" * (size // 2)
    yield "a " * (size // 2)
    for column in ("crew", "status"):
        yield ",".join(f"{column}:{crew[:-6]}{number:06}" for number in range(size // 40))


def with_each_text_as(text, arguments):
    for name, value in arguments.items():
        for changed in with_each_text_as(text, value) if isinstance(value, dict) else [text]:
            yield arguments | {name: changed}


def check_long_arguments(person, restaurant, crew, shift, round_id):
    """No query takes much longer than it usually does, whichever of its arguments is long."""
    here = {"restaurant_id": restaurant}
    queries = {
        "closing/preview": {"id": round_id},
        "crews/list": here,
        "gaps/of_round": {"id": round_id},
        "history/of_shift": {"id": shift},
        "matches/of_shift": {"id": shift},
        "people/list": here,
        "restaurants/time_zones": {"search": "york"},
        "restaurants/workplace": {"id": restaurant},
        "reviews/queue": here,
        "reviews/to_do": here,
        "rounds/list": here,
        "shift_lists/log": here | {"query": {"search": "", "filter": "", "sort": ""}},
        "shift_lists/one": {"id": shift},
        "standings/crew_sheet": {"crew_id": crew},
        "standings/months": here,
        "standings/overview": here | {"period": {"round": round_id}},
        "week/slot_sheet": here | {"slot": {"weekday": "friday", "daypart": "dinner"}},
        "week/summaries": here,
    }
    texts = [text for size in (60_000, 1_900_000) for text in long_texts(crew, size)]
    for export, usual in queries.items():
        person.call(export, **usual)
        limit = 2 * seconds_for(person, export, usual) + 0.1
        for text in texts:
            for arguments in with_each_text_as(text, usual):
                # It has several tries, so that a busy machine doesn't fail it.
                is_quick = any(seconds_for(person, export, arguments) <= limit for _ in range(10))
                assert is_quick, f"{export} took over {limit:.2f} s with {len(text)} characters"


def main(folder):
    with serving(folder) as admin:
        restaurant = admin.call("restaurants/add", details={"name": "Harbor", "time_zone": "UTC"})
        crews = [add_crew(admin, folder, restaurant, number) for number in range(4)]
        expected = play_every_pair(work_five_years(admin, crews))
        close_earlier_weeks(admin, restaurant)
        round_id = add_round(admin, restaurant, "Five years", "2020-01-01", "2024-12-31")
        fill_queue(admin, restaurant, *crews[0])
        moved_count = move_every_result(*crews[0])
        assert len(timed(admin, "closing/preview", id=round_id)["unsettled"]) == moved_count
        check_gaps(admin, restaurant, round_id, moved_count)

    with serving(folder) as admin:
        put_back_every_result(admin, restaurant)
        overview = timed(admin, "standings/overview", restaurant_id=restaurant)
        assert {it["crew"]["id"]: it["record"] for it in overview["standings"]} == expected

        crew = crews[0][0]
        sheet = timed(admin, "standings/crew_sheet", crew_id=crew)
        for parts in (sheet["rivalries"], sheet["shifts"]):
            for outcome, count in expected[crew].items():
                assert sum(part["record"][outcome] for part in parts) == count

        assert len(timed(admin, "week/summaries", restaurant_id=restaurant)) == 28
        check_final_result(admin, restaurant, round_id, expected)
        assert timed(admin, "gaps/of_round", id=round_id)["gaps"]["count"] == 8
        check_long_arguments(admin, restaurant, crew, sheet["shifts"][0]["id"], round_id)


with tempfile.TemporaryDirectory() as temporary:
    main(Path(temporary))
