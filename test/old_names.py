#!/usr/bin/env python3
"""Opens data that was saved with names that would now be refused.

old_names.tar.xz is the store as commit 5765cf4 wrote it, with made-up accounts. In "Lookalikes",
nobody has been drawn. In "Patterns", a barista's name has a direction override, and two patterns
that differ only in their dash have each been poured.
"""
from evening import Evening, refusal, running_server, sign_in_judges, unpack

CURLED, MODIFIER, BLANK, REVERSED = "O\u2019Neil", "O\u02bcNeil", "\u2800", "\u202enneA"
PATTERNS = ["Slow-rosetta", "Slow\u2013rosetta"]


def play_duel(evening, judges):
    number = len(evening.results()) + 1
    evening.draw(number)
    evening.open(number)
    placing = evening.desk()["placing"]
    for judge in judges:
        evening.vote_as(judge, number, "left")
    assert evening.board()["latest"]["winner"] == placing["left"]


def play_to_the_end(evening, judges):
    while not any(row["status"] == "champion" for row in evening.rows().values()):
        play_duel(evening, judges)


def play_lookalikes(evening, judges):
    assert list(evening.rows()) == [CURLED, MODIFIER, "Ada", BLANK]
    play_duel(evening, judges)
    evening.sign_up("Ben")
    evening.rename("Ada", "Adah")
    for name in [CURLED, MODIFIER, BLANK]:
        evening.change_profile(name, cafe="Kiln")
    evening.rename(MODIFIER, f"Pat {CURLED}")
    play_to_the_end(evening, judges)
    assert set(evening.rows()) == {CURLED, f"Pat {CURLED}", "Adah", BLANK, "Ben"}
    evening.rename(CURLED, f"Sam {CURLED}")
    evening.rename(BLANK, "Cy")


def play_patterns(evening, judges):
    assert evening.call("patterns/list") == PATTERNS
    for pattern in PATTERNS:
        evening.call("patterns/remove", pattern=pattern)
    evening.call("patterns/add", pattern=PATTERNS[1])
    assert evening.call("patterns/list") == [PATTERNS[1]]
    play_to_the_end(evening, judges)
    evening.rename(REVERSED, "Aenn")


def give_names_up(evening):
    evening.rename(MODIFIER, "Pat")
    assert refusal(evening.rename, "Pat", MODIFIER) == "Someone has that name already. Add an initial."
    evening.rename(BLANK, "Cy")
    assert refusal(evening.rename, "Cy", BLANK) == "That would show as a blank. Enter a name that can be read."
    assert list(evening.rows()) == [CURLED, "Pat", "Ada", "Cy"]


def saved(title):
    [evening] = (it for it in Evening.saved() if it.title() == title)
    return evening


def main():
    with running_server(unpack("old_names")):
        judges = sign_in_judges()
        play_lookalikes(saved("Lookalikes"), judges)
        play_patterns(saved("Patterns"), judges)

    with running_server(unpack("old_names")):
        give_names_up(saved("Lookalikes"))


if __name__ == "__main__":
    main()
