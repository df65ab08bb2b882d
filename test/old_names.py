#!/usr/bin/env python3
"""Opens data that was saved with names that would now be refused.

old_names.tar.xz is the store as commit 5765cf4 wrote it, with made-up accounts. In "Lookalikes",
nobody has been drawn. In "Patterns", a barista's name has a direction override, and two patterns
that differ only in their dash have each been poured.
"""
import os
import tarfile
from pathlib import Path

from full_house import Person, running_server

CURLED, MODIFIER, BLANK, REVERSED = "O\u2019Neil", "O\u02bcNeil", "\u2800", "\u202enneA"
PATTERNS = ["Slow-rosetta", "Slow\u2013rosetta"]

with tarfile.open(Path(__file__).with_name("old_names.tar.xz")) as saved:
    saved.extractall("old_names")
os.environ["DATA"] = "old_names"


def rows(throwdown):
    return {row["name"]: row for row in host.call("board/now", id=throwdown)["standings"]}


def change_profile(throwdown, name, new_name, cafe=""):
    row = rows(throwdown)[name]
    change = {"was": {"name": name, "cafe": row["cafe"]}, "now": {"name": new_name, "cafe": cafe}}
    host.call("baristas/rename", id=throwdown, barista_id=row["id"], change=change)


def play_duel(throwdown):
    number = len(host.call("board/results", id=throwdown)) + 1
    host.call("duels/draw", id=throwdown, number=number)
    host.call("duels/open_voting", id=throwdown, number=number)
    placing = host.call("duels/desk", id=throwdown)["placing"]
    for judge in judges:
        judge.call("ballot/vote", id=throwdown, number=number, cup="left")
    assert host.call("board/now", id=throwdown)["latest"]["winner"] == placing["left"]


def play_to_the_end(throwdown):
    while not any(row["status"] == "champion" for row in rows(throwdown).values()):
        play_duel(throwdown)


with running_server():
    host, *judges = (Person(name) for name in ["admin", "jo", "kit", "lou"])
    ids = {listing["details"]["title"]: listing["id"] for listing in host.call("throwdowns/list")}

    throwdown = ids["Lookalikes"]
    assert list(rows(throwdown)) == [CURLED, MODIFIER, "Ada", BLANK]
    play_duel(throwdown)
    host.call("baristas/sign_up", id=throwdown, profile={"name": "Ben", "cafe": ""})
    change_profile(throwdown, "Ada", "Adah")
    for name in [CURLED, MODIFIER, BLANK]:
        change_profile(throwdown, name, name, cafe="Kiln")
    change_profile(throwdown, MODIFIER, f"Pat {CURLED}")
    play_to_the_end(throwdown)
    assert set(rows(throwdown)) == {CURLED, f"Pat {CURLED}", "Adah", BLANK, "Ben"}
    change_profile(throwdown, CURLED, f"Sam {CURLED}")
    change_profile(throwdown, BLANK, "Cy")

    throwdown = ids["Patterns"]
    assert host.call("patterns/list", id=throwdown) == PATTERNS
    for pattern in PATTERNS:
        host.call("patterns/remove", id=throwdown, pattern=pattern)
    host.call("patterns/add", id=throwdown, pattern=PATTERNS[1])
    assert host.call("patterns/list", id=throwdown) == [PATTERNS[1]]
    play_to_the_end(throwdown)
    change_profile(throwdown, REVERSED, "Aenn")
