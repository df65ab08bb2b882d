# Three Lives Latte Throwdown

A latte art contest with no bracket. A host signs up baristas, and the app draws each duel from those who have poured least, up to three ahead, so that one pair pours while another is judged. Three judges vote blind on their phones, the loser gives up a life, and the last barista standing wins. Spectators watch without an account, on a phone or a big screen, and see each barista's lives and total of judges' votes. NOTES.md has the rules.

## Starting it

    ADMIN_EMAIL=you@example.com ADMIN_PASSWORD=a-long-password stet run

Open the address that it prints, sign in, and press **New throwdown**. On **Line-up**, sign up the baristas and choose three judges, each of whom needs an account. `stet run` prints the mail that they'd be sent. Then draw each duel from **Run**. The big screen tells the room the address that it was opened by, so open it by one that phones can reach, and not by localhost.

The server also starts with no settings, but has no host until it's given those two. An admin makes other people hosts at /people, and can demote or disable any other admin.

## What's proved
`stet prove` shows these for every input.

- **The draw** (src/draw.stet). It's of two different baristas who have lives left, haven't withdrawn and have no unfinished duel. Nobody who is still competing has poured less, counting unfinished duels, and those who are found to be owed a turn are just the ones who'd be passed over. No free opponent who has poured as little has met the first barista less often, and the pair hasn't attempted any listed pattern less. Lives, pours, attempts and meetings are counted rightly from the results (src/throwdown.stet).
- **Chance** (src/duels.stet). The sides are a coin toss and nothing else, and the draw's ties are settled from a second random number. What those two give is what's saved, as that duel's own.
- **The vote** (src/judging.stet, src/verdict.stet). The first two votes cost nothing. The third takes one life from the barista whom the host's desk put on the side that got fewer, and none from anyone else, and the board names them. No renaming changes whom the desk puts on each side. A forfeit takes one from the barista who forfeits, and none from anyone else.
- **A duel can always go ahead.** Its host's draw goes through whenever it's the next one, fewer than three are unfinished, nobody is owed a turn, and there are two baristas free, a pattern and three judges whose accounts haven't been disabled or deleted, and never otherwise. Once it's the oldest unfinished duel, and only then, the host can open the vote, or record a forfeit until it's open. While it's open, each judge on the panel gets a ballot and one vote, which is saved for the cup that they chose.
- **Rules on every mutation** (src/rules.stet). None draws a barista who is out, has withdrawn or has an unfinished duel, skips one who has poured less, counting unfinished duels, or picks a pattern that the pair has attempted more than another. None redraws a duel, moves its cups, or closes its vote without three votes. None ends any duel but the oldest, or ends that with other than one result, between its two baristas, with its pattern, and won by the winning cup's barista, by that duel's own sides, if it was judged. None changes an earlier result or takes a fourth life. None adds a vote but the caller's own, as a judge on the panel while the vote is open, or changes one. Only a throwdown's hosts change its line-up or draw, and none of them can be put on its panel. None deletes a throwdown, unless the caller is one of its hosts, and either started it or is an admin.
- **Nor does any upset the line-up** (src/line_up_rules.stet). None gives a barista a name that share/names.stet counts as another's, or as one that another has had since their first draw. None signs one up after a knockout, removes one who has been drawn, renames or withdraws one who is in an unfinished duel, or unseats a judge who has voted in the oldest. None brings back someone who was withdrawn when a barista was knocked out. A host can bring back anyone else who has withdrawn, until there's a champion. From then on, nobody joins, leaves or comes back, and no duel is drawn.
- **The board is true** (src/board.stet, src/standings.stet). It lists each barista once, with their own name and lives, and says who is out and who is champion. Those whom it shows as withdrawn come after the rest, and those who are out come last. Each group goes by lives, then by the place shown, and then by who signed up first. It lists the unfinished duels in order, each with its number, pair and pattern, and says of it and its baristas whether they're with the judges, at the machine or up next. Each result has its duel's winner, loser, pattern and winning cup, and the lives that were left.
- **The totals are true** (src/standings.stet, src/verdict.stet). Each barista's on the board is the votes for their cup in finished duels, out of three for each of those that was judged. A duel's third vote adds each of its three votes once, for the barista whom the host's desk put on the side that it chose, and changes nobody else's total. That's given that the pair have different names.
- **Judging is blind** (src/secrecy.stet). The ballot, the board and the results are the same whichever sides an unfinished duel's cups are on. So is the host's desk, for anyone who isn't one of that throwdown's hosts, and so is all that a vote answers or saves in a throwdown, unless it decides that very duel. The compiler checks that only the desk, a vote and the rules on each save can read the sides.
- **Votes are secret until the third** (src/secret_votes.stet). Every query about a throwdown gives the same reply or refusal whichever cup a judge chose, except for that judge's own ballot. So does any vote but the deciding one, and so do a draw, opening the vote, a forfeit, every change to the baristas, the judges, the patterns or the details, joining the hosts, and deleting a throwdown. None of those copies the choice elsewhere in a throwdown. A draw can't give it away by panicking either.

### Where the proofs stop
- They take the store's word that it saves one change at a time, the sign-in code's word for who is calling, and the system's that its random numbers are fair.
- They end at what a query or a mutation returns, so say nothing of the page, the log or how long a reply takes. Nor do they cover a call that panics, which saves nothing. Only saving a draw is proved never to.
- The rules are about this program's changes, and not rows that came from a backup or another release.
- In a throwdown from a release that didn't save them, earlier names and missed knockouts aren't known, so don't count.
- A fresh coin toss, ties that go by meetings and chance, and a panel that can vote are proved of today's draw. The rules wouldn't hold a second way of drawing to them.
- The proofs that votes are secret cover the exports that they name. One that's added later needs its own.

## What's checked as it runs
Each save tests the rules above on how a throwdown may change, and is refused if it breaks one. These are checked there too, but aren't proved:
- A judged result has three votes from different judges, and its winning cup got most.
- Only a host can set someone else's name.

## What's only tested
`stet test --scripts` runs the tests. They need Node 22.15 or later, Python 3 and Chromium. src/model.tests sends the server random requests, and compares it with a plain tally after each.

- That the random number really does mix up the ties, so that any of the tied pairs and patterns can come out.
- That the other exports, which are starting a throwdown and those for accounts, give no vote away.
- That names which read alike count as the same, and the other rules for patterns' names.
- That a host's other valid changes to the line-up are accepted, and a delete by its starter or an admin. That nobody has two seats on a panel, the warning before a withdrawal that leaves a champion, and the refusal of a delete from a stale screen.
- The words of the desk's reasons to wait, including the names in them.
- The board's places and counts of wins and pours, and which judge is shown with which vote.
- That the totals change no place, and settle none of the draw's ties (src/standings.tests).
- Requests that arrive together, twice or late, lost replies, crashes and restarts, and opening data from before former names and missed knockouts were saved (test/old_save.py), or before duels could be drawn ahead (test/mid_duel.py).
- Who may call what, accounts and roles, and all that the page shows. That includes where a total is shown, how long a result stays up, fitting a phone, and fitting three duels, a result and up to 100 baristas on the big screen. The tiles' colors were only checked by eye.

The app can't stop a judge from watching the pour, or a host from judging under a second account. Nor can it tell a typo from a substitute: between a barista's duels, a host can give their entry any name that's free, and its lives and results go with it.

## Finding your way
- src/throwdown.stet is the saved contest, with its queue of unfinished duels, src/state.stet lists the rules on every save, and src/access.stet says who may see and do what. Only src/sides.stet and those rules can reach the table of sides.
- site/src/ has a file for each screen. src/watching.tests, src/ballot.tests and src/hosting.tests use them as a spectator, a judge and a host.
- The page uses Stet's dialogs, menus, toasts, combobox and data table. It leaves widgets/tabs, since each of a throwdown's screens has an address of its own, and MultiSelect, since a judge who has voted can't be taken off. The lives are tiles and not a data table, so that they can be read across a room.

## Putting it online
For a hosting service, run `stet release --verify --target x86_64-linux-gnu` and then `stet deploy docker`, which adds a Dockerfile and out/backup. Ship everything in out/, and give it these settings. `stet doc DEPLOY BACKUPS` has the rest.
- HOST=0.0.0.0 serves other machines, and PORT is 8080 by default. HOSTS lists the names that people call it by, separated by commas, such as notes.example.com or a router's nas.lan or nas.fritz.box. The server refuses any other, apart from an address or a local name such as localhost.
- STET_BEHIND_PROXY=https says that a proxy in front of it handles TLS. With no proxy, as on a local network, set it to `none`. Passwords and cookies then travel unencrypted.
- DATA is the folder that it saves in, which has to be on a disk that lasts. After the first start, set DATA_THERE=1, so that it won't start empty if that disk is missing. Back it up with `out/backup --from FOLDER --to NEW_FOLDER`, and never with cp.
- Take a backup before upgrading from a release that ran one duel at a time, since that can't open the data afterward.
- ADMIN_EMAIL and ADMIN_PASSWORD add an admin. Use an address that's yours, since its mail can reset the password. If no admin can sign in, a new address adds another.
- SMTP is the mail relay's HOST:PORT, and SMTP_LOGIN is user:password@HOST if it needs a login. MAIL_FROM is the sender's address, and SITE_URL is where a mail's links lead.
