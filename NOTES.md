# Notes

## Rules that must always hold

### Who may see and do what
- **Anyone,** signed in or not, can watch: the lives remaining, who is at the machine, the pattern, which judges have voted, and every result.
- **A judge** is someone with an account whom a host has put on a throwdown's panel. They vote once in each of its duels, as themselves.
- **A host** can start a throwdown, or join the hosts of one that they aren't judging. Only its hosts can change its line-up, draw its duels and see whose cup goes where.
- **An admin** is a host who can also give out roles.
- Only the host who started a throwdown, or an admin who has joined its hosts, can delete it.

### The contest
1. Judges aren't shown whose cup is on which side until all three have voted. Nor is anyone else but the throwdown's hosts.
2. Nobody who has hosted a throwdown can ever judge it.
3. Nobody, not even a host, sees how a judge voted until all three have.
4. A duel is decided by three votes from three different judges. The barista whom the host was told to put on the side with fewer votes loses. A vote can't be changed, and once the voting has opened, only the third vote closes it.
5. Each duel costs exactly one life, even when votes arrive together.
6. Every barista starts with three lives, and nobody loses a fourth.
7. Nobody with no lives left is drawn, and nobody is drawn against themselves.
8. Nobody is drawn while someone who has poured less is left waiting.
9. A duel's pattern is one that the pair has attempted least, and its result counts as an attempt at that pattern for both.
10. Only one duel of a throwdown is on at a time. Its draw and its result are never changed.
11. The barista named on the desk for the winning cup is the one announced as the winner, and a drawn barista's name never passes to another.
12. Nobody comes back after missing a knockout.

## Other rules

### Duels
- The draw takes one barista by chance from those who have poured least. If nobody else has poured as little, their opponent is one of those who have poured next least. Ties for their opponent go first to whoever has met them least, and then to chance. So a rematch can come up while two others who tie haven't met. The sides are a separate coin toss.
- The pattern that a pair has attempted least is the one for which their own attempts add up to the least, whoever they poured against.
- If a barista doesn't show up, or spills, the host records a forfeit before the vote opens. It costs that barista one life, and counts as a pour for both. A duel can't be called off or drawn again.
- Judges can vote only once the host has said that the cups are down.
- A draw needs two baristas who are still in, a pattern and three judges, none of whose accounts has been disabled or deleted. A judge who has yet to accept their invitation counts.

### Judges
- Hosts are trusted with the panel. Though they know the sides, they can replace a judge at any time, unless that judge has voted in the duel that's on.
- Hosts are trusted with members' accounts. Every host sees each account's address and can disable any member, even a judge of someone else's throwdown. That holds it up until the judge is replaced or enabled.
- Baristas are names on a list, and have no accounts, so it's up to the host whether one may also judge.

### Baristas
- Someone can sign up late, until the first barista is knocked out. They have three lives and no pours, so are drawn until they've caught up.
- If a barista goes home, the host withdraws them. They keep their lives, but aren't drawn.
- The last barista standing after at least one duel is the champion. After that, nobody can be signed up, removed, withdrawn or brought back. A host is warned before a withdrawal that would leave a champion.
- A barista who has been drawn can be renamed or withdrawn, but not removed. One who is at the machine can't be withdrawn.
- A barista can be brought back only if nobody has been knocked out since they withdrew, and withdrawing them again doesn't give them longer. The host is told of this on withdrawing someone. Once it's too late, the line-up says so, and doesn't offer it. In a throwdown that was saved before this rule, anyone who was already withdrawn has until its next knockout.

### Names
- A barista's name can't be changed while they're at the machine, even in its case. Their café can be changed at any time. Earlier results show their latest name.
- Every name that a barista has had since they were first drawn stays theirs, even once they're out or withdrawn. Nobody else in that throwdown can sign up with it or be renamed to it, but they can take it back. In a throwdown that was saved before this rule, only the names that it had then are known.
- A name that's refused has the reason beside it.
- Two baristas, or two patterns, can't have the same name, whatever its case, its spacing, the style of its apostrophes, or any invisible characters in it. Letters from different alphabets count as different, even if they look alike.

### The throwdown
- A pattern that's taken off the list and put back keeps its count of attempts.
- A new throwdown starts with a heart, a tulip and a rosetta.
- Baristas are placed by how long they lasted. One who has withdrawn gets no place.
- The results show everyone how each judge voted, by name.
- The big screen shrinks the baristas' tiles so that all of them fit without scrolling.
- A throwdown's date is only a label, so it can be run on any day.
- Any host who isn't judging a throwdown can join its hosts unasked, so that a colleague can take over. They can't be taken off.
- A delete takes the whole throwdown for good, even mid-duel or once it's won. A host who may not delete it isn't offered that. If someone else has just changed its details or its baristas, or drawn a duel, the host is told and has to ask again.
