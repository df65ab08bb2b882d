#!/usr/bin/env python3
"""Plays a 64-barista throwdown to its end on the built server, while a crowd watches.

The host draws as far ahead as they may, and every judge sends each vote twice, all at once. The
script keeps its own tally, and checks each draw and each result against that.
"""
import random
import threading
import time
from collections import Counter
from concurrent.futures import ThreadPoolExecutor

from evening import Evening, Person, invite_judges, refusal, running_server

BARISTAS = [f"Barista {number}" for number in range(64)]
PATTERNS = ["Heart", "Tulip", "Rosetta"]
SPECTATORS = 20


def vote(evening, judge, number, cup):
    """Returns whether the vote counted."""
    reason = refusal(evening.vote_as, judge, number, cup)
    assert reason is None or "already" in reason
    return reason is None


def draw_ahead(evening, number, queue, standing, pours, attempts):
    """Adds to the queue of pairs and patterns, whose first is duel `number`, until it has to wait."""
    while True:
        busy = {name for pair, _ in queue for name in pair}
        fewest = sorted(pours[name] for name in standing if name not in busy)[:2]
        may_draw = len(queue) < 3 and len(fewest) == 2 and all(pours[name] + 1 >= fewest[1] for name in busy)
        if may_draw and len(standing) in (4, 6):
            may_draw = all(pours[name] + 1 > fewest[1] for name in busy)
        assert (evening.desk()["reasons_to_wait"] == []) == may_draw
        if not may_draw:
            return

        evening.draw(number + len(queue))
        duel = evening.board()["duels"][len(queue)]
        pair = {row["name"] for row in duel["baristas"]}
        assert len(pair) == 2 and pair <= set(standing) - busy
        assert sorted(pours[name] for name in pair) == fewest
        tried = {it: sum(attempts[name, it] for name in pair) for it in PATTERNS}
        assert tried[duel["pattern"]] == min(tried.values())
        queue.append((pair, duel["pattern"]))


def play(evening, judges, pool):
    lives, pours, attempts = dict.fromkeys(BARISTAS, 3), Counter(), Counter()
    received, number, queue, cups_from = Counter(), 0, [], random.Random(1)
    while len(standing := [name for name in BARISTAS if lives[name] > 0]) > 1:
        number += 1
        draw_ahead(evening, number, queue, standing, pours, attempts)
        (pair, pattern), placing = queue.pop(0), evening.desk()["placing"]
        assert set(placing.values()) == pair

        evening.open(number)
        cups = [cups_from.choice(["left", "right"]) for _ in judges]
        assert sum(pool.map(lambda i: vote(evening, judges[i % 3], number, cups[i % 3]), range(6))) == 3

        lives[placing["right" if cups.count("left") >= 2 else "left"]] -= 1
        pours.update(pair)
        attempts.update((name, pattern) for name in pair)
        received.update(placing[cup] for cup in cups)
        rows = evening.board()["standings"]
        assert {row["name"]: row["lives"] for row in rows} == lives
        assert all(row["total"] == {"received": received[row["name"]], "cast": 3 * pours[row["name"]]} for row in rows)

    top = evening.board()["standings"][0]
    assert [top["name"]] == standing and top["status"] == "champion"
    return number


def watch(evening, is_over):
    """Returns how long the slowest look at the board took."""
    spectator, slowest = Person(), 0
    while not is_over.wait(0.25):
        began = time.monotonic()
        spectator.call("board/now", id=evening.id)
        slowest = max(slowest, time.monotonic() - began)
    return slowest


def main():
    with running_server():
        host, is_over = Person("admin"), threading.Event()
        judges = invite_judges(host)
        evening = Evening.prepare(host, BARISTAS)
        with ThreadPoolExecutor(SPECTATORS + 6) as pool:
            crowd = [pool.submit(watch, evening, is_over) for _ in range(SPECTATORS)]
            try:
                duels = play(evening, judges, pool)
            finally:
                is_over.set()
        print(f"{duels} duels. The slowest board took {max(it.result() for it in crowd):.3f} s.")


if __name__ == "__main__":
    main()
