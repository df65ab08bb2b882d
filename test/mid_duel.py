#!/usr/bin/env python3
"""Opens data that was saved mid-duel, by a release that ran one duel at a time.

mid_duel.tar.xz is the store as commit 3c91a51 wrote it, with made-up accounts. Both its throwdowns
have six baristas and are in duel 4, with Ada on the left, Ben on the right and Jo's vote for left.
Ada was picked first in one and Ben in the other, so their saved sides differ.
"""
import os
import tarfile
from pathlib import Path

from full_house import Person, running_server

with tarfile.open(Path(__file__).with_name("mid_duel.tar.xz")) as saved:
    saved.extractall("mid_duel")
os.environ["DATA"] = "mid_duel"


def lives(board):
    return {row["name"]: row["lives"] for row in board["standings"]}


def totals(board):
    return {row["name"]: (row["total"]["received"], row["total"]["cast"]) for row in board["standings"]}


def added_up(results):
    """Works out the totals by hand, from the results page."""
    sums = dict.fromkeys(["Ada", "Ben", "Cy", "Di", "Ed", "Flo", "Gus"], (0, 0))
    for result in results:
        if reveal := result.get("reveal"):
            majority = sum(vote["cup"] == reveal["winning_cup"] for vote in reveal["votes"])
            for name, votes in [(result["winner"], majority), (result["loser"], 3 - majority)]:
                sums[name] = (sums[name][0] + votes, sums[name][1] + 3)
    return sums


with running_server():
    host = Person("admin")
    throwdowns = [listing["id"] for listing in host.call("throwdowns/list")]
    assert len(throwdowns) == 2
    for throwdown in throwdowns:
        # Duel 4 is Ada's or Ben's first, so duel 5 can only be drawn ahead with a seventh barista.
        assert host.call("duels/desk", id=throwdown)["reasons_to_wait"] == ["The draw is waiting to mix the pairs."]
        host.call("baristas/sign_up", id=throwdown, profile={"name": "Gus", "cafe": ""})
        host.call("duels/draw", id=throwdown, number=5)
        desk = host.call("duels/desk", id=throwdown)
        assert desk["placing"] == {"left": "Ada", "right": "Ben"}
        assert totals(desk["board"]) == added_up(host.call("board/results", id=throwdown))
        assert sum(cast for _, cast in totals(desk["board"]).values()) == 18
        four, five = desk["board"]["duels"]
        assert (four["number"], four["phase"], five["number"]) == (4, "with_judges", 5)
        assert {row["name"] for row in five["baristas"]} in [{"Gus", name} for name in ["Cy", "Di", "Ed", "Flo"]]

with running_server():
    host, jo, kit, lou = (Person(name) for name in ["admin", "jo", "kit", "lou"])
    for throwdown in throwdowns:
        ballot = jo.call("ballot/mine", id=throwdown)
        assert (ballot["number"], ballot["my_cup"], ballot["votes_to_come"]) == (4, "left", 2)

        board = host.call("board/now", id=throwdown)
        before, earlier = lives(board), totals(board)
        kit.call("ballot/vote", id=throwdown, number=4, cup="right")
        lou.call("ballot/vote", id=throwdown, number=4, cup="left")
        assert sum(before.values()) == 18
        assert lives(host.call("board/now", id=throwdown)) == before | {"Ben": before["Ben"] - 1}
        assert totals(host.call("board/now", id=throwdown)) == earlier | {
            "Ada": (earlier["Ada"][0] + 2, earlier["Ada"][1] + 3),
            "Ben": (earlier["Ben"][0] + 1, earlier["Ben"][1] + 3),
        }
