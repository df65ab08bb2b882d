# Notes

## Rules that must always hold

### Who may see and do what
- **Anyone,** signed in or not, can watch: the lives remaining, each unfinished duel's pair and pattern, which judges have voted, and every result.
- **A judge** is someone with an account whom a host has put on a throwdown's panel. They vote once in each duel that's judged while they're on it, as themselves.
- **A host** can start a throwdown, or join the hosts of one that they aren't judging. Only its hosts can change its line-up, draw its duels and see whose cup goes where.
- **An admin** is a host who can also give out roles.
- Only the host who started a throwdown, or an admin who has joined its hosts, can delete it.
- Only hosts see other people's addresses.
- Typing an account's whole address never seats another account. The picker offers that account alone, or nobody if it can't be seated.

### The contest
These hold for each duel, however many are unfinished.
1. Judges aren't shown whose cup is on which side until all three have voted. Nor is anyone else but the throwdown's hosts. Another duel's draw or result doesn't give that away.
2. Nobody who has hosted a throwdown can ever judge it.
3. Nobody, not even a host, sees how a judge voted until all three have. Nor does another duel's draw give that away.
4. A duel is decided by three votes from three different judges. The barista whom the host was told to put on the side with fewer votes loses. A vote can't be changed, and once the voting has opened, only the third vote closes it.
5. Each duel costs one of its own baristas exactly one life, by its own sides and votes or its forfeit, even when votes arrive together.
6. Every barista starts with three lives, and nobody loses a fourth.
7. Nobody with no lives left is drawn, and nobody is drawn against themselves.
8. Nobody is drawn ahead of someone still competing who has poured less, counting an unfinished duel as a pour. If that's someone in an unfinished duel, even on their last life, they're *owed a turn*, and the draw waits.
9. A duel's pattern is one that the pair has attempted least, adding up their own attempts against anyone. Its result counts as an attempt at that pattern for both.
10. Duels finish in the order that they were drawn, and nobody is in two unfinished ones. A duel is never called off, and its draw and its result are never changed.
11. The barista named on the desk for the winning cup is the one announced as the winner, and a drawn barista's name never passes to another.
12. Nobody comes back after missing a knockout.
13. In the totals, a vote counts once, and only for the barista whose cup it chose.
14. The totals are just for show. They never change anyone's lives or place, the board's order, or the draw.
15. The totals climb only at a duel's third vote, both numbers together. Any sooner would give away a side or a vote.
16. The draw never waits while no duel is unfinished. Whether it waits gives away no side and no vote.

## Other rules

### Running a duel
- Each duel takes a press of its own, and is numbered as it's drawn. A late or repeated request never acts on another duel.
- Chance settles which of those who have poured least is picked first, and any tie that's left for their opponent. So a rematch can come up while two others who tie haven't met.
- When the draw has to wait, the desk gives the reasons in its place, names anyone who's owed a turn, and then lists anything that's missing from the line-up. It says that it's waiting to mix the pairs only if there's no other reason to wait.
- A judge who has yet to accept their invitation doesn't hold up the draw. One who can't sign in is named only when the host presses it.
- The ballot, and the sides on the desk, are for the oldest unfinished duel alone. The desk hides the sides again for each new one.
- A forfeit counts as a pour for both baristas.

### What people see
- The board, the big screen and the desk show every unfinished duel. One whose vote is open is "With the judges". The first whose vote isn't open is "At the machine", and any after it are "Up next". Their baristas' tiles say the same, and are solid gold at the machine, and outlined in blue with the judges.
- The board's lives, wins and pours count only finished duels.
- Baristas are placed by how long they lasted. One who has withdrawn gets no place, so those who are out move up one until that barista is brought back.
- The latest result, with its cups and votes, stays on those screens and the judges' until the next vote opens or another result replaces it. A judge's ballot doesn't name the pair who are pouring.
- In the results, a judged duel's row has its score and winning cup, and all three judges' names under the cups that they chose, on a phone too. A forfeit's names no judge.
- The big screen shrinks what it shows so that all of it fits at 1280 by 720 without scrolling, for up to 100 baristas, whichever kind of scroll bar the browser has. With 24, their names are at least 18 pixels if none is over twelve letters.

### Totals
- On the board, the desk and the big screen, each barista's tile has their total, such as "7 of 12 votes", and so does the champion's panel. Someone with no judged duel has none.
- With more than 40 baristas, counting any who are out or withdrawn, the big screen leaves the totals off its tiles.
- A total stays with its barista through a renaming, a withdrawal or a comeback, and a vote still counts once its judge has left the panel.

### Judges
- The picker ignores case, and spaces around what's typed. Text without an @ matches any part of a name or an address.
- The picker, the line-up's panel and the list of people show each address in full, on its own line under the name, on a phone too. A name that's too long for one line is cut short there.
- Though hosts know the sides, they can replace a judge who hasn't voted, even mid-duel.
- Any host can disable any member, even a judge of someone else's throwdown. A vote that the judge has cast still counts.
- Baristas are names on a list, and have no accounts, so it's up to the host whether one may also judge.

### Baristas
- Someone who signs up late has three lives and no pours, so is drawn until they've caught up.
- A barista who is withdrawn keeps their lives. The host is told that they can come back only until the next knockout, and withdrawing them again doesn't give them longer. Once it's too late, the line-up says so, and doesn't offer it. In a throwdown that was saved before missed knockouts were, anyone who was already withdrawn has until its next knockout.
- There's no champion before the first result. A host is warned before a withdrawal that would leave one.

### Names
- A barista in an unfinished duel can't be renamed, even to change the case, but their café can be changed at any time.
- Earlier results show a barista's latest name. Their former names stay theirs even once they're out or withdrawn, and they can take one back. In a throwdown that was saved before former names were, only the names that it had then are known.
- Two baristas, or two patterns, can't have the same name, whatever its case, the kind or number of spaces between its words, or any invisible characters in it. The apostrophes ' ‘ ’ ʼ ´ and ` count as one. So do all hyphens, dashes and minus signs, and so do I, İ, ı and i. The blank U+2800 counts as a space. Former names are compared in the same way.
- A new name for a barista or a pattern is refused if it has a direction override (U+202D or U+202E), or has only spaces and invisible characters.
- A name that's refused has the reason beside it.
- A throwdown that was saved with names that would now be refused keeps them, and can be played to its end. But a barista who gives such a name up can't take it back if it's blank, has an override, or counts as one that another barista has or keeps as a former name.

### The throwdown
- A new throwdown starts with a heart, a tulip and a rosetta. A pattern that's taken off the list and put back keeps its count of attempts.
- A throwdown's date is only a label, so it can be run on any day.
- A host who has joined a throwdown's hosts can't be taken off.
- A delete takes the whole throwdown for good, even mid-duel or once it's won. A host who may not delete it isn't offered that. If someone else has just changed its details, drawn a duel, or changed its baristas other than by a withdrawal or a comeback, the host is told and has to ask again.
