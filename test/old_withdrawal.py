#!/usr/bin/env python3
"""Opens data that was saved before the app kept former names or missed knockouts.

old_withdrawal.tar.xz is the store as commit e2c3ad4 wrote it, with made-up accounts. In its
throwdown, Di withdrew and Ada was then knocked out. Ben has one life left, Cy two and Ed three.
"""
from evening import Evening, refusal, running_server, unpack


def knock_out(evening, name):
    while evening.rows()[name]["lives"] > 0:
        number = evening.board()["latest"]["number"] + 1
        evening.draw(number)
        pair = evening.board()["duels"][0]["baristas"]
        loser = max(pair, key=lambda row: (row["name"] == name, row["lives"]))
        evening.forfeit(number, loser["name"])


def come_back_in_time():
    with running_server(unpack("old_withdrawal")):
        [evening] = Evening.saved()
        assert [evening.rows()[name]["lives"] for name in ["Ada", "Ben", "Cy", "Di", "Ed"]] == [0, 1, 2, 3, 3]
        evening.bring_back("Di")
        assert evening.rows()["Di"]["status"] == "waiting"
        evening.rename("Ada", "Adah")
        assert "stays theirs" in refusal(evening.rename, "Ed", "Ada")


def come_back_too_late():
    data = unpack("old_withdrawal")
    with running_server(data):
        [evening] = Evening.saved()
        knock_out(evening, "Ben")
        assert "missed a knockout" in refusal(evening.bring_back, "Di")

    with running_server(data):
        [evening] = Evening.saved()
        assert "missed a knockout" in refusal(evening.bring_back, "Di")


if __name__ == "__main__":
    come_back_in_time()
    come_back_too_late()
