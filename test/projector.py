#!/usr/bin/env python3
"""Watches the big screen at 1280 by 720, in a Chromium whose scroll bars take up room.

The page tests' Chromium hides its scroll bars, so they can't see what one does to the layout.
"""
import itertools
import json
import os
import random
import shutil
import subprocess
import time
from contextlib import contextmanager

from evening import URL, Evening, Person, invite_judges, running_server

WIDTH, HEIGHT = 1280, 720
FIRST_NAMES = ["Alexandra", "Ben", "Mariana", "Yusuf"]
LAST_NAMES = ["Delgado", "Li", "Montgomery", "Okonkwo"]
CAFES = ["Kiln Coffee Roasters", "Little Owl", "The Daily Grind"]
PHASES = {"with_judges": "With the judges", "at_machine": "At the machine", "up_next": "Up next"}

MEASURE = """(async () => {
    for (let frame = 0; frame < 3; frame++) await new Promise(requestAnimationFrame);
    for (const animation of document.getAnimations()) animation.finish();
    const page = document.documentElement, all = selector => [...document.querySelectorAll(selector)];
    const is_in_sight = ({ top, left, bottom, right }) =>
        top >= 0 && left >= 0 && bottom <= innerHeight && right <= innerWidth;
    return {
        page: [page.clientWidth, page.clientHeight, page.scrollWidth, page.scrollHeight],
        out_of_sight: all('header, .stage, .stage :is(h2, p, li, figcaption), .tile')
            .filter(it => !is_in_sight(it.getBoundingClientRect())).map(it => it.textContent),
        smallest_name: Math.min(...all('.tile strong').map(it => parseFloat(getComputedStyle(it).fontSize))),
    };
})()"""


class Projector:
    """Speaks Chromium's debugging protocol, over the pipes that it has as files 3 and 4."""

    def __init__(self, chromium):
        self.chromium, self.session, self.last_id, self.unread = chromium, {}, 0, b""
        target = self.send("Target.createTarget", url="about:blank")
        self.session = self.send("Target.attachToTarget", flatten=True, **target)
        self.send("Emulation.setDeviceMetricsOverride", width=WIDTH, height=HEIGHT, deviceScaleFactor=1, mobile=False)

        # The test would show nothing if this Chromium's scroll bars took no room.
        self.send("Page.navigate", url="data:text/html,<!doctype html><div style='height: 200vh'></div>")
        self.wait_for(f"document.documentElement.clientWidth < {WIDTH}")

    def send(self, method, **params):
        self.last_id += 1
        request = {"id": self.last_id, "method": method, "params": params} | self.session
        self.chromium.stdin.write(json.dumps(request).encode() + b"\0")
        self.chromium.stdin.flush()
        while True:
            while b"\0" not in self.unread:
                more = self.chromium.stdout.read1()
                assert more, "Chromium has stopped"
                self.unread += more
            message, self.unread = self.unread.split(b"\0", 1)
            if (reply := json.loads(message)).get("id") == self.last_id:
                return reply["result"]

    def evaluate(self, script):
        return self.send("Runtime.evaluate", expression=script, awaitPromise=True, returnByValue=True)["result"].get("value")

    def wait_for(self, condition):
        deadline = time.monotonic() + 30
        while self.evaluate(condition) is not True:
            assert time.monotonic() < deadline, f"the page never had {condition}"
            time.sleep(0.02)

    def open(self, evening):
        self.evaluate("document.body.remove()")  # so that the old page isn't taken for the new one
        self.send("Page.navigate", url=f"{URL}/screen/{evening.id}")
        self.wait_for("document.querySelector('.follow strong')?.textContent.length > 0")

    def expect_to_fit(self, board):
        """Waits until the page shows this board, and returns the size of its smallest name."""
        duels = [f"Duel {duel['number']} · {PHASES[duel['phase']]}" for duel in board["duels"]]
        lives = sum(row["lives"] for row in board["standings"])
        self.wait_for(f"""
            [...document.querySelectorAll('.duel .eyebrow')].map(it => it.textContent).join() == `{",".join(duels)}`
                && document.querySelectorAll('.tile .life:not(.lost)').length == {lives}
        """)
        seen = self.evaluate(MEASURE)
        assert seen["page"] == [WIDTH, HEIGHT, WIDTH, HEIGHT] and seen["out_of_sight"] == [], (duels, seen)
        return seen["smallest_name"]


@contextmanager
def running_projector():
    program = os.environ.get("CHROME_PATH") or shutil.which("chromium") or shutil.which("google-chrome")
    flags = ["--headless", "--remote-debugging-pipe", "--disable-gpu", "--user-data-dir=chromium"]
    if os.geteuid() == 0:
        flags.append("--no-sandbox")  # which root can't have
    with subprocess.Popen(
        ["sh", "-c", 'exec "$@" 3<&0 4>&1 </dev/null >chromium.log 2>&1', "sh", program, *flags],
        stdin=subprocess.PIPE,
        stdout=subprocess.PIPE,
    ) as chromium:
        try:
            yield Projector(chromium)
        finally:
            chromium.terminate()


def eight_with_a_vote_open(projector, host):
    evening = Evening.prepare(host, "Ada Ben Cy Di Ed Flo Gus Hal".split())
    projector.open(evening)
    for step, number in [(evening.draw, 1), (evening.draw, 2), (evening.draw, 3), (evening.open, 1)]:
        step(number)
        projector.expect_to_fit(evening.board())
    projector.open(evening)
    projector.expect_to_fit(evening.board())


def whole_evening(projector, host, judges, names, every=1):
    """Looks after each draw, opening and result, or every so many, and returns the smallest name's size."""
    evening = Evening.prepare(host, names, CAFES)
    projector.open(evening)
    sizes, steps, cups = [], itertools.count(), random.Random(1)

    def look():
        desk = evening.desk()
        if next(steps) % every == 0:
            sizes.append(projector.expect_to_fit(desk["board"]))
        return desk

    desk, number = look(), 1
    while desk["board"]["standings"][0]["status"] != "champion":
        while not desk["reasons_to_wait"]:
            evening.draw(number + len(desk["board"]["duels"]))
            desk = look()
        evening.open(number)
        look()
        for judge in judges:
            evening.vote_as(judge, number, cups.choice(["left", "right"]))
        desk, number = look(), number + 1
    return min(sizes)


def main():
    with running_server(), running_projector() as projector:
        host = Person("admin")
        judges = invite_judges(host)
        eight_with_a_vote_open(projector, host)
        whole_evening(projector, host, judges, [f"{first} {last}" for first in FIRST_NAMES for last in LAST_NAMES])
        twelve_letters = [f"Maximilianu{letter}" for letter in "abcdefghijklmnopqrstuvwx"]
        assert whole_evening(projector, host, judges, twelve_letters, every=7) >= 18


if __name__ == "__main__":
    main()
