#!/usr/bin/env python3
"""Plays a 64-barista throwdown to its end on the built server, while a crowd watches.

The host draws as far ahead as they may, and every judge sends each vote twice, all at once. The
script keeps its own tally, and checks each draw and each result against that.
"""
import json
import os
import random
import re
import subprocess
import threading
import time
import urllib.error
import urllib.request
from collections import Counter
from concurrent.futures import ThreadPoolExecutor
from contextlib import contextmanager

BARISTAS = [f"Barista {number}" for number in range(64)]
PATTERNS = ["Heart", "Tulip", "Rosetta"]
SPECTATORS = 20
PASSWORD = "a-long-password"
URL = os.environ["URL"].rstrip("/")


class Person:
    def __init__(self, name=None):
        self.browser = urllib.request.build_opener(urllib.request.HTTPCookieProcessor())
        if name:
            self.call("account/sign_in", email=f"{name}@example.com", password=PASSWORD)

    def call(self, export, **arguments):
        headers = {"content-type": "application/json", "origin": URL}
        request = urllib.request.Request(f"{URL}/_calls/{export}", json.dumps(arguments).encode(), headers)
        with self.browser.open(request, timeout=30) as reply:
            return json.loads(reply.read() or "null")


def wait_for_log(pattern, count=1):
    for _ in range(300):
        with open("server.log") as log:
            found = re.findall(pattern, log.read())
        if len(found) >= count:
            return found[count - 1]
        time.sleep(0.1)
    raise TimeoutError(f"the log never had {pattern}")


def prepare(host):
    throwdown = host.call("throwdowns/create", details={"title": "Full house", "date": "2027-03-01"})
    for name in BARISTAS:
        host.call("baristas/sign_up", id=throwdown, profile={"name": name, "cafe": ""})

    judges = invite_judges(host)
    seat_judges(host, throwdown)
    return throwdown, judges


def invite_judges(host):
    judges = []
    for name in ["jo", "kit", "lou"]:
        host.call("people/invite", name=name, email=f"{name}@example.com", role="member")
        code = wait_for_log(r"/reset#([\w-]+)", len(judges) + 1)
        Person().call("reset/set_password", code=code, password=PASSWORD)
        judges.append(Person(name))
    return judges


def seat_judges(host, throwdown):
    for person in host.call("people/list"):
        if person["role"] == "member":
            host.call("panel/seat", id=throwdown, judge_id=person["id"])


def vote(judge, throwdown, number, cup):
    try:
        judge.call("ballot/vote", id=throwdown, number=number, cup=cup)
        return True
    except urllib.error.HTTPError as refusal:
        assert "already" in json.load(refusal)["message"]
        return False


def draw_ahead(host, throwdown, number, queue, standing, pours, attempts):
    """Adds to the queue of pairs and patterns, whose first is duel `number`, until it has to wait."""
    while True:
        busy = {name for pair, _ in queue for name in pair}
        fewest = sorted(pours[name] for name in standing if name not in busy)[:2]
        may_draw = len(queue) < 3 and len(fewest) == 2 and all(pours[name] + 1 >= fewest[1] for name in busy)
        if may_draw and len(standing) in (4, 6):
            may_draw = all(pours[name] + 1 > fewest[1] for name in busy)
        assert (host.call("duels/desk", id=throwdown)["reasons_to_wait"] == []) == may_draw
        if not may_draw:
            return

        host.call("duels/draw", id=throwdown, number=number + len(queue))
        duel = host.call("board/now", id=throwdown)["duels"][len(queue)]
        pair = {row["name"] for row in duel["baristas"]}
        assert len(pair) == 2 and pair <= set(standing) - busy
        assert sorted(pours[name] for name in pair) == fewest
        tried = {it: sum(attempts[name, it] for name in pair) for it in PATTERNS}
        assert tried[duel["pattern"]] == min(tried.values())
        queue.append((pair, duel["pattern"]))


def play(host, throwdown, judges, pool):
    lives, pours, attempts = dict.fromkeys(BARISTAS, 3), Counter(), Counter()
    received, number, queue, cups_from = Counter(), 0, [], random.Random(1)
    while len(standing := [name for name in BARISTAS if lives[name] > 0]) > 1:
        number += 1
        draw_ahead(host, throwdown, number, queue, standing, pours, attempts)
        (pair, pattern), placing = queue.pop(0), host.call("duels/desk", id=throwdown)["placing"]
        assert set(placing.values()) == pair

        host.call("duels/open_voting", id=throwdown, number=number)
        cups = [cups_from.choice(["left", "right"]) for _ in judges]
        assert sum(pool.map(lambda i: vote(judges[i % 3], throwdown, number, cups[i % 3]), range(6))) == 3

        lives[placing["right" if cups.count("left") >= 2 else "left"]] -= 1
        pours.update(pair)
        attempts.update((name, pattern) for name in pair)
        received.update(placing[cup] for cup in cups)
        rows = host.call("board/now", id=throwdown)["standings"]
        assert {row["name"]: row["lives"] for row in rows} == lives
        assert all(row["total"] == {"received": received[row["name"]], "cast": 3 * pours[row["name"]]} for row in rows)

    top = host.call("board/now", id=throwdown)["standings"][0]
    assert [top["name"]] == standing and top["status"] == "champion"
    return number


def watch(throwdown, is_over):
    """Returns how long the slowest look at the board took."""
    spectator, slowest = Person(), 0
    while not is_over.wait(0.25):
        began = time.monotonic()
        spectator.call("board/now", id=throwdown)
        slowest = max(slowest, time.monotonic() - began)
    return slowest


@contextmanager
def running_server():
    settings = {"ADMIN_EMAIL": "admin@example.com", "ADMIN_PASSWORD": PASSWORD, "SMTP": "log"}
    with open("server.log", "w") as log:
        server = subprocess.Popen([os.environ["PROGRAM"]], env=os.environ | settings, stdout=log, stderr=log)
    try:
        wait_for_log("listening on")
        yield
    finally:
        server.terminate()
        server.wait()


def main():
    with running_server():
        host, is_over = Person("admin"), threading.Event()
        throwdown, judges = prepare(host)
        with ThreadPoolExecutor(SPECTATORS + 6) as pool:
            crowd = [pool.submit(watch, throwdown, is_over) for _ in range(SPECTATORS)]
            try:
                duels = play(host, throwdown, judges, pool)
            finally:
                is_over.set()
        print(f"{duels} duels. The slowest board took {max(it.result() for it in crowd):.3f} s.")


if __name__ == "__main__":
    main()
