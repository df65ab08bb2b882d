#!/usr/bin/env python3
"""Opens data that was saved before the app kept former names or missed knockouts.

old_save.tar.xz is the store as commit e2c3ad4 wrote it, with made-up accounts. In its throwdown, Di
withdrew and Ada was then knocked out. Ben has one life left, Cy two and Ed three.
"""
import json
import os
import tarfile
import urllib.error
from pathlib import Path

from full_house import Person, running_server


def restore(folder):
    with tarfile.open(Path(__file__).with_name("old_save.tar.xz")) as saved:
        saved.extractall(folder)
    os.environ["DATA"] = folder


class Host(Person):
    def __init__(self):
        super().__init__("admin")
        [listing] = self.call("throwdowns/list")
        self.id = listing["id"]

    def row_of(self, name):
        return next(row for row in self.call("board/now", id=self.id)["standings"] if row["name"] == name)

    def refusal(self, export, name, **arguments):
        """Returns None if the call goes through."""
        try:
            self.call(export, id=self.id, barista_id=self.row_of(name)["id"], **arguments)
        except urllib.error.HTTPError as refusal:
            return json.load(refusal)["message"]

    def rename(self, name, new_name):
        change = {"was": {"name": name, "cafe": ""}, "now": {"name": new_name, "cafe": ""}}
        return self.refusal("baristas/rename", name, change=change)

    def knock_out(self, name):
        while self.row_of(name)["lives"] > 0:
            number = self.call("board/now", id=self.id)["latest"]["number"] + 1
            self.call("duels/draw", id=self.id, number=number)
            pair = self.call("board/now", id=self.id)["duels"][0]["baristas"]
            loser = max(pair, key=lambda row: (row["name"] == name, row["lives"]))
            self.call("duels/forfeit", id=self.id, number=number, barista_id=loser["id"])


restore("in_time")
with running_server():
    host = Host()
    assert [host.row_of(name)["lives"] for name in ["Ada", "Ben", "Cy", "Di", "Ed"]] == [0, 1, 2, 3, 3]
    assert host.refusal("baristas/bring_back", "Di") is None
    assert host.row_of("Di")["status"] == "waiting"
    assert host.rename("Ada", "Adah") is None
    assert "stays theirs" in host.rename("Ed", "Ada")

restore("too_late")
with running_server():
    host = Host()
    host.knock_out("Ben")
    assert "missed a knockout" in host.refusal("baristas/bring_back", "Di")

with running_server():
    assert "missed a knockout" in Host().refusal("baristas/bring_back", "Di")
