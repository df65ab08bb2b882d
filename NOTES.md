# Notes

## Rules that must always hold

### Who may see and do what
- **Anyone,** signed in or not, can watch: the lives remaining, each unfinished duel's pair and pattern, which judges have voted, and every result.
- **A judge** is someone with an account whom a host has put on a throwdown's panel. They vote once in each duel that's judged while they're on it, as themselves.
- **A host** can start a throwdown, or join the hosts of one that they aren't judging. Only its hosts can change its line-up, draw its duels and see whose cup goes where.
- **An admin** is a host who can also give out roles.
- Only the host who started a throwdown, or an admin who has joined its hosts, can delete it.
- Only hosts see other people's addresses.
- Typing an account's whole address never seats another account.

### The contest
These hold for each duel, however many are unfinished.
1. Judges aren't shown whose cup is on which side until all three have voted. Nor is anyone else but the throwdown's hosts. Another duel's draw or result doesn't give that away.
2. Nobody who has hosted a throwdown can ever judge it.
3. Nobody, not even a host, sees how a judge voted until all three have. Nor does another duel's draw give that away.
4. A duel is decided by three votes from three different judges. The barista whom the host was told to put on the side with fewer votes loses. A vote can't be changed, and once the voting has opened, only the third vote closes it.
5. Each duel costs one of its own baristas exactly one life, by its own sides and votes or its forfeit, even when votes arrive together.
6. Every barista starts with three lives, and nobody loses a fourth.
7. Nobody with no lives left is drawn, and nobody is drawn against themselves.
8. Nobody is drawn ahead of someone still competing who has poured less, counting an unfinished duel as a pour.
9. A duel's pattern is one that the pair has attempted least, and its result counts as an attempt at that pattern for both.
10. Duels finish in the order that they were drawn, and nobody is in two unfinished ones. A duel's draw and its result are never changed.
11. The barista named on the desk for the winning cup is the one announced as the winner, and a drawn barista's name never passes to another.
12. Nobody comes back after missing a knockout.
13. In the totals, a vote counts once, and only for the barista whose cup it chose.
14. The totals are just for show. They never change anyone's lives or place, the board's order, or the draw.
15. The totals climb only at a duel's third vote, both numbers together. Any sooner would give away a side or a vote.
16. The draw never waits while no duel is unfinished. Whether it waits gives away no side and no vote.

## Other rules

### Drawing
- A host can have up to three unfinished duels, numbered as they're drawn. Each has its own press, pattern and coin toss.
- A barista is free if they're still in, haven't withdrawn, and have no unfinished duel. Only those who are free are drawn.
- The draw takes one barista by chance from those who have poured least. If nobody else has poured as little, their opponent is one of those who have poured next least. Ties for their opponent go first to whoever has met them least, and then to chance. So a rematch can come up while two others who tie haven't met. The sides are a separate coin toss.
- The pattern that a pair has attempted least is the one for which their own attempts add up to the least, whoever they poured against.
- For the draw alone, an unfinished duel counts as a pour for both its baristas. If either would still have poured less than one of the new pair, they're owed that turn, and the draw is refused. That's so even if they're on their last life.
- With exactly four or six still competing, the draw also waits if anyone in an unfinished duel, counting that as a pour, has poured no more than one of the new pair. That mixes the pairs. Duels that are already drawn stand when the number changes.
- A draw needs two baristas who are free, a pattern and three judges, none of whose accounts has been disabled or deleted. A judge who has yet to accept their invitation counts.
- When the draw has to wait, the desk gives the reason in its place, and names anyone who's owed a turn. It says that it's waiting to mix the pairs only if there's no other reason to wait. Anything that's missing from the line-up is listed too. A judge who can't sign in is only named when the host presses it.
- Sign-ups, comebacks and changes to the patterns affect only later draws.

### Duels
- Only the oldest unfinished duel can have its vote opened, take votes or be forfeited. The ballot, and the sides on the desk, are for that duel alone. The desk hides the sides again for each new one.
- Judges can vote only once the host has said that the cups are down.
- If a barista doesn't show up, leaves or spills, the host records a forfeit once their duel is the oldest, and before its vote opens. It costs that barista one life, and counts as a pour for both. A duel can't be called off or drawn again.
- A late or repeated request never acts on another duel.

### What people see
- The board, the big screen and the desk show every unfinished duel in order, with its number, pair and pattern. One whose vote is open is "With the judges". The first whose vote isn't open is "At the machine", and any after it are "Up next". Their baristas' tiles say the same, and are solid gold at the machine, and outlined in blue with the judges.
- The board's lives, wins, pours and totals count only finished duels.
- The latest result, with its cups and votes, stays on those screens and the judges' until the next vote opens or another result replaces it. A judge's ballot doesn't name the pair who are pouring.
- The big screen shrinks what it shows so that all of it fits at 1280 by 720 without scrolling, for up to 100 baristas, whichever kind of scroll bar the browser has. With 24, their names are at least 18 pixels if none is over twelve letters.
- The big screen shows the home page's address, for following on a phone. It's the one that the big screen was opened by, so that has to be one that phones can reach.

### Totals
- On the board, the desk and the big screen, each barista's tile has their total beside what else it says, such as "7 of 12 votes". So does the champion's panel. The first number is the votes for their cup in this throwdown, whether it won or lost, and the second is all the votes in their duels.
- A forfeit adds to neither number. While the second is nought, no total is shown, even for a champion.
- A total stays with its barista through a renaming, a withdrawal or a comeback, and a vote still counts once its judge has left the panel. Throwdowns that were saved before this rule have their totals too.
- With more than 40 baristas, counting any who are out or withdrawn, the big screen's tiles leave the totals off. The champion's panel still has theirs.

### Judges
- In the picker, text with an @ matches only the start of an address, whatever its case, and ignoring spaces around it. An account's whole address offers that account alone, or nobody if it can't be seated. Other text matches any part of a name or an address.
- The picker, the line-up's panel and the list of people show each address in full, on its own line under the name, on a phone too. A name that's too long for one line is cut short there.
- Hosts are trusted with the panel. Though they know the sides, they can replace a judge at any time, unless that judge has voted in the oldest unfinished duel. Each duel is judged by whoever is on the panel at the time.
- Hosts are trusted with members' accounts. Every host sees each account's address and can disable any member, even a judge of someone else's throwdown. That holds it up until the judge is replaced or enabled.
- Baristas are names on a list, and have no accounts, so it's up to the host whether one may also judge.

### Baristas
- Someone can sign up late, until the first barista is knocked out. They have three lives and no pours, so are drawn until they've caught up.
- If a barista goes home, the host withdraws them. They keep their lives, but aren't drawn.
- The last barista standing after at least one duel is the champion. After that, nobody can be signed up, removed, withdrawn or brought back. A host is warned before a withdrawal that would leave a champion.
- A barista who has been drawn can be renamed or withdrawn, but not removed. One who is in an unfinished duel can't be renamed or withdrawn.
- A barista can be brought back only if nobody has been knocked out since they withdrew, and withdrawing them again doesn't give them longer. The host is told of this on withdrawing someone. Once it's too late, the line-up says so, and doesn't offer it. In a throwdown that was saved before this rule, anyone who was already withdrawn has until its next knockout.

### Names
- A barista's name can't be changed while they're in an unfinished duel, even in its case. Their café can be changed at any time. Earlier results show their latest name.
- Every name that a barista has had since they were first drawn stays theirs, even once they're out or withdrawn. Nobody else in that throwdown can sign up with it or be renamed to it, but they can take it back. In a throwdown that was saved before this rule, only the names that it had then are known.
- A name that's refused has the reason beside it.
- Two baristas, or two patterns, can't have the same name, whatever its case, the kind or number of spaces between its words, or any invisible characters in it. The apostrophes ' ‘ ’ ʼ ´ and ` count as one. So do all hyphens, dashes and minus signs, and so do I, İ, ı and i. The blank U+2800 counts as a space. Former names are compared in the same way.
- Mary Ann and MaryAnn are different names. So are those with letters from different alphabets, even if they look alike.
- A new name for a barista or a pattern is refused if it has a direction override (U+202D or U+202E), or has only spaces and invisible characters.
- A throwdown that was saved with names that would now be refused keeps them, and can be played to its end. Those baristas can be renamed as usual. But once one gives such a name up, they can't take it back if it's blank, has an override, or counts as one that another barista has or keeps as a former name.

### The throwdown
- A pattern that's taken off the list and put back keeps its count of attempts.
- A new throwdown starts with a heart, a tulip and a rosetta.
- Baristas are placed by how long they lasted. One who has withdrawn gets no place.
- The results show everyone how each judge voted. A judged duel's row has its score and winning cup, and all three judges' names under the cups that they chose, on a phone too. A forfeit's names no judge.
- A throwdown's date is only a label, so it can be run on any day.
- Any host who isn't judging a throwdown can join its hosts unasked, so that a colleague can take over. They can't be taken off.
- A delete takes the whole throwdown for good, even mid-duel or once it's won. A host who may not delete it isn't offered that. If someone else has just changed its details or its baristas, or drawn a duel, the host is told and has to ask again. A withdrawal or a comeback doesn't count as such a change.
