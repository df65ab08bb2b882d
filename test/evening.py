"""What the scripts share: the built server, its saved data, its users and a throwdown to play.

This file has no #! line, so it isn't run as a test. Each script keeps its own tally.
"""
import json
import os
import re
import subprocess
import tarfile
import tempfile
import time
import urllib.error
import urllib.request
from contextlib import contextmanager
from pathlib import Path

URL = os.environ["URL"].rstrip("/")
PASSWORD = "a-long-password"
JUDGES = ["jo", "kit", "lou"]


def unpack(save):
    """Unpacks a fresh copy of a store that's beside this file, and returns its folder."""
    folder = tempfile.mkdtemp(prefix=save, dir=".")
    with tarfile.open(Path(__file__).with_name(f"{save}.tar.xz")) as saved:
        saved.extractall(folder)
    return folder


@contextmanager
def running_server(data="data"):
    settings = {"ADMIN_EMAIL": "admin@example.com", "ADMIN_PASSWORD": PASSWORD, "SMTP": "log", "DATA": data}
    with open("server.log", "w") as log:
        server = subprocess.Popen([os.environ["PROGRAM"]], env=os.environ | settings, stdout=log, stderr=log)
    try:
        wait_for_log("listening on")
        yield
    finally:
        server.terminate()
        server.wait()


def wait_for_log(pattern, count=1):
    for _ in range(300):
        with open("server.log") as log:
            found = re.findall(pattern, log.read())
        if len(found) >= count:
            return found[count - 1]
        time.sleep(0.1)
    raise TimeoutError(f"the log never had {pattern}")


class Person:
    """Someone who has signed in, or a spectator if there's no name."""

    def __init__(self, name=None):
        self.browser = urllib.request.build_opener(urllib.request.HTTPCookieProcessor())
        if name:
            self.call("account/sign_in", email=f"{name}@example.com", password=PASSWORD)

    def call(self, export, **arguments):
        headers = {"content-type": "application/json", "origin": URL}
        request = urllib.request.Request(f"{URL}/_calls/{export}", json.dumps(arguments).encode(), headers)
        with self.browser.open(request, timeout=30) as reply:
            return json.loads(reply.read() or "null")


def refusal(step, *arguments):
    """Takes the step, and returns the reason that it was refused, or None if it went through."""
    try:
        step(*arguments)
    except urllib.error.HTTPError as reply:
        return json.load(reply)["message"]


def invite_judges(host):
    for count, name in enumerate(JUDGES, start=1):
        host.call("people/invite", name=name, email=f"{name}@example.com", role="member")
        Person().call("reset/set_password", code=wait_for_log(r"/reset#([\w-]+)", count), password=PASSWORD)
    return sign_in_judges()


def sign_in_judges():
    return [Person(name) for name in JUDGES]


class Evening:
    """One throwdown and its host. Its steps are named as in src/evening.tests."""

    def __init__(self, host, id):
        self.host, self.id = host, id

    @classmethod
    def prepare(cls, host, names, cafes=("",)):
        """Starts a throwdown, with the invited judges seated. The baristas take the cafés in turn."""
        evening = cls(host, host.call("throwdowns/create", details={"title": "March Throwdown", "date": "2027-03-01"}))
        for i, name in enumerate(names):
            evening.sign_up(name, cafes[i % len(cafes)])
        for person in host.call("people/list"):
            if person["role"] == "member":
                evening.call("panel/seat", judge_id=person["id"])
        return evening

    @classmethod
    def saved(cls):
        """Signs the admin in, and returns the throwdowns that the server already has."""
        host = Person("admin")
        return [cls(host, listing["id"]) for listing in host.call("throwdowns/list")]

    def call(self, export, **arguments):
        return self.host.call(export, id=self.id, **arguments)

    def title(self):
        return self.call("throwdowns/heading")["details"]["title"]

    def board(self):
        return self.call("board/now")

    def desk(self):
        return self.call("duels/desk")

    def results(self):
        return self.call("board/results")

    def rows(self):
        """The standings, in their order and by name."""
        return {row["name"]: row for row in self.board()["standings"]}

    def sign_up(self, name, cafe=""):
        self.call("baristas/sign_up", profile={"name": name, "cafe": cafe})

    def change_profile(self, name, /, **changes):
        row = self.rows()[name]
        was = {"name": name, "cafe": row["cafe"]}
        self.call("baristas/rename", barista_id=row["id"], change={"was": was, "now": was | changes})

    def rename(self, name, new_name):
        self.change_profile(name, name=new_name)

    def bring_back(self, name):
        self.call("baristas/bring_back", barista_id=self.rows()[name]["id"])

    def draw(self, number):
        self.call("duels/draw", number=number)

    def open(self, number):
        self.call("duels/open_voting", number=number)

    def forfeit(self, number, name):
        self.call("duels/forfeit", number=number, barista_id=self.rows()[name]["id"])

    def vote_as(self, judge, number, cup):
        judge.call("ballot/vote", id=self.id, number=number, cup=cup)
