#!/usr/bin/env python3
"""Opens data that was saved mid-duel, by a release that ran one duel at a time.

mid_duel.tar.xz is the store as commit 3c91a51 wrote it, with made-up accounts. Both its throwdowns
have six baristas and are in duel 4, with Ada on the left, Ben on the right and Jo's vote for left.
Ada was picked first in one and Ben in the other, so their saved sides differ.
"""
from evening import Evening, running_server, sign_in_judges, unpack


def lives(evening):
    return {name: row["lives"] for name, row in evening.rows().items()}


def totals(board):
    return {row["name"]: (row["total"]["received"], row["total"]["cast"]) for row in board["standings"]}


def added_up(results):
    """Works out the totals by hand, from the results page."""
    sums = dict.fromkeys(["Ada", "Ben", "Cy", "Di", "Ed", "Flo", "Gus"], (0, 0))
    for result in results:
        if reveal := result.get("reveal"):
            majority = sum(vote["cup"] == reveal["winning_cup"] for vote in reveal["votes"])
            for name, votes in [(result["winner"], majority), (result["loser"], 3 - majority)]:
                sums[name] = (sums[name][0] + votes, sums[name][1] + 3)
    return sums


def draw_ahead(evening):
    # Duel 4 is Ada's or Ben's first, so duel 5 can only be drawn ahead with a seventh barista.
    assert evening.desk()["reasons_to_wait"] == ["The draw is waiting to mix the pairs."]
    evening.sign_up("Gus")
    evening.draw(5)
    desk = evening.desk()
    assert desk["placing"] == {"left": "Ada", "right": "Ben"}
    assert totals(desk["board"]) == added_up(evening.results())
    assert sum(cast for _, cast in totals(desk["board"]).values()) == 18
    four, five = desk["board"]["duels"]
    assert (four["number"], four["phase"], five["number"]) == (4, "with_judges", 5)
    assert {row["name"] for row in five["baristas"]} in [{"Gus", name} for name in ["Cy", "Di", "Ed", "Flo"]]


def finish_duel(evening, judges):
    jo, kit, lou = judges
    ballot = jo.call("ballot/mine", id=evening.id)
    assert (ballot["number"], ballot["my_cup"], ballot["votes_to_come"]) == (4, "left", 2)

    before, earlier = lives(evening), totals(evening.board())
    evening.vote_as(kit, 4, "right")
    evening.vote_as(lou, 4, "left")
    assert sum(before.values()) == 18
    assert lives(evening) == before | {"Ben": before["Ben"] - 1}
    assert totals(evening.board()) == earlier | {
        "Ada": (earlier["Ada"][0] + 2, earlier["Ada"][1] + 3),
        "Ben": (earlier["Ben"][0] + 1, earlier["Ben"][1] + 3),
    }


def main():
    data = unpack("mid_duel")
    with running_server(data):
        one, other = Evening.saved()
        for evening in [one, other]:
            draw_ahead(evening)

    with running_server(data):
        (one, other), judges = Evening.saved(), sign_in_judges()
        for evening in [one, other]:
            finish_duel(evening, judges)


if __name__ == "__main__":
    main()
