# Three Lives Latte Throwdown

A latte art contest with no bracket. A host signs up baristas, and the app draws each duel from those who have poured least, up to three ahead, so that one pair pours while another is judged. Three judges vote blind on their phones, the loser gives up a life, and the last barista standing wins. Spectators watch without an account, on a phone or a big screen, and see each barista's lives and total of judges' votes. NOTES.md has the rules.

## Starting it

    ADMIN_EMAIL=you@example.com ADMIN_PASSWORD=a-long-password stet run

Open the address that it prints, sign in, and press **New throwdown**. On **Line-up**, sign up the baristas and choose three judges, each of whom needs an account. `stet run` prints the mail that they'd be sent. Then draw each duel from **Run**. The big screen tells the room the address that it was opened by, so open it by one that phones can reach, and not by localhost.

The server also starts with no settings, but has no host until it's given those two. An admin makes other people hosts at /people, and can demote or disable any other admin.

## What's proved
`stet prove` shows these for every input. A barista is *free* if they have lives left, haven't withdrawn and have no unfinished duel. For the draw, an unfinished duel counts as a pour.

**The draw** (src/draw.stet, src/duels.stet, src/throwdown.stet)
- Each duel is between two different baristas who are free.
- Nobody else who is still competing has poured less than either. If someone in an unfinished duel would be passed over, they're *owed a turn*, and the draw waits.
- With exactly four or six still competing, the draw also waits *to mix the pairs* if anyone in an unfinished duel has poured no more than one of the new pair. It never waits while no duel is unfinished.
- Of the free opponents who have poured equally little, the barista who is picked first gets one whom they've met least. That can still be a rematch every time, if only one pair is free.
- The pattern is one on the list that the pair has attempted least.
- The sides are a coin toss and nothing else. The draw's ties get a random number of their own.
- Lives, pours, attempts and meetings are counted rightly from the results.
- A host can draw the next duel just when fewer than three are unfinished, nobody is owed a turn, it isn't waiting to mix the pairs, and there are two baristas free, a pattern, and three judges whose accounts haven't been disabled or deleted.

**Picking a judge** (site/src/candidates.stet)
- For an account's whole address, in any case, the picker offers nobody who has another address.
- For any text with an @, it offers only accounts whose addresses start with that, whatever their names are.

**The vote** (src/judging.stet, src/ballot.stet, src/verdict.stet)
- A host can open the vote of the oldest unfinished duel, and of no other. Until it's open, they can record a forfeit instead.
- While it's open, each judge on the panel gets a ballot and one vote, which is saved for the cup that they chose.
- The first two votes cost nothing. The third takes one life, from the barista whom the host's desk put on the side that got fewer, and the board names them.
- A forfeit takes one life, from the barista who forfeits.
- No renaming changes whom the desk puts on each side.

**The secrets** (src/secrecy.stet, src/secret_votes.stet)
- Until a duel's third vote, its sides make no difference to the ballot, the board or the results, or to what any earlier vote answers or saves in a throwdown.
- The desk gives the sides only to that throwdown's hosts. Any host who isn't judging it can join those unasked.
- The compiler checks that only the desk, a vote and the rules on each save can read the sides.
- Until the third vote, the cup that a judge chose makes no difference to any screen's data about a throwdown, except their own ballot.
- Nor, until then, does any request that changes or deletes a throwdown give that choice away, by its answer or by what it saves in one. A draw can't give it away by panicking either.

**The board** (src/board.stet, src/standings.stet, src/verdict.stet)
- It lists each barista once, with their own name and lives, and says who is out and who is champion.
- Each barista's total is the votes for their cup, out of three for each of their duels that was judged and is finished.
- A duel's third vote adds each of its three votes once, for the barista whom the desk put on the side that it chose. Nobody else's total changes.
- Those shown as withdrawn come after the rest, and those who are out come last. Each group goes by lives, then by the place shown, and then by who signed up first.
- It lists the unfinished duels in order, each with its number, pair and pattern, and says whether they're with the judges, at the machine or up next.
- Each result has its duel's winner, loser, pattern and winning cup, and the lives that the loser had left.

**What no request can do** (src/rules.stet, src/line_up_rules.stet). These also hold for any that's added later.
- Draw a barista who isn't free, pass over one who has poured less, draw when it has to wait to mix the pairs, or pick a pattern that the pair has attempted more than another.
- Redraw a duel, move its cups, or close its vote without three votes.
- End any duel but the oldest. That gets one result, with its own pair and pattern, and if it was judged, the winning cup's barista wins.
- Change an earlier result, or take a fourth life.
- Change a vote, or add any but the caller's own, as a judge on the panel while the vote is open.
- Let anyone but a throwdown's hosts change its line-up or draw, or put one of its hosts on its panel.
- Delete a throwdown, unless the caller is one of its hosts, and either started it or is an admin.
- Give a barista another's name, or one that another has had since their first draw, or a new name that's blank or has a direction override.
- Sign a barista up after a knockout, remove one who has been drawn, or rename or withdraw one who is in an unfinished duel.
- Take a judge off the panel once they've voted in the oldest unfinished duel.
- Bring back someone who was withdrawn when a barista was knocked out. Anyone else who has withdrawn can be brought back until there's a champion (src/baristas.stet).
- Let a barista join, leave, come back or be drawn once there's a champion.

### Where the proofs stop
- They're about accounts, and not people. A host knows the sides, and could invite a second account of their own and judge with that. Nor can the app stop a judge from watching the pour.
- The desk gives the sides by name, so what's proved about the desk needs the pair's names to differ. Deciding which names count as the same, are blank or have an override (share/names.stet) is only tested.
- No rule catches every lookalike. Mary Ann and MaryAnn can both sign up, and so can Ben and Вen, whose В is Cyrillic. A throwdown that an earlier release saved keeps any names that now count as one, until a host renames them.
- The picker's are about the accounts that the page has loaded, which can be a moment behind. The start of an address offers any account that begins so, such as nia@example.com.au while Nia has yet to join, so read the row.
- The rest end at what the server answers, so say nothing of the page, the log or how long a reply takes. Nor do they cover a call that panics, which saves nothing. Only saving a draw is proved never to.
- They take the store's word that it saves one change at a time, the sign-in code's word for who is calling, and the system's that its random numbers are fair.
- They're about this program's changes, and not data that came from a backup or another release. If that release didn't save earlier names or missed knockouts, those don't count.
- The coin toss, the ties and the check of the judges' accounts are proved of today's draw, and the secrets of today's requests. One that's added later needs its own proofs.

## What's checked as it runs
Each save tests the rules above on how a throwdown may change, and is refused if it breaks one. These are checked there too, but aren't proved:
- A judged result has three votes from different judges, and its winning cup got most.
- Only a host can set someone else's name.

## What's only tested
`stet test --scripts` runs the tests. They need Node 22.15 or later, Python 3 and Chromium. src/model.tests sends the server random requests, and compares it with a plain tally after each.

- That the random number really does mix up the ties, so that any of the tied pairs and patterns can come out.
- That the other exports, which are starting a throwdown and those for accounts, give no vote away.
- Which accounts the picker leaves out because they can't be seated, that it seats the one that's picked, and that each address is in sight.
- That the waiting does give four or six baristas new opponents.
- That names which read alike count as the same, and the other rules for patterns' names.
- That a host's other valid changes to the line-up are accepted, and a delete by its starter or an admin. That nobody has two seats on a panel, the warning before a withdrawal that leaves a champion, and the refusal of a delete from a stale screen.
- The words of the desk's reasons to wait, including the names in them.
- The board's places, its counts of wins and pours, and whom it shows as withdrawn. Which judges it says have voted, and a result's score and who cast each of its votes.
- That the totals change no place, and settle none of the draw's ties (src/standings.tests).
- Requests that arrive together, twice or late, lost replies, crashes and restarts, and opening data from before former names and missed knockouts were saved (test/old_withdrawal.py), before duels could be drawn ahead (test/mid_duel.py), or with names that would now be refused (test/old_names.py).
- Who may call what, accounts and roles, and all that the page shows. That includes where a total is shown, how long a result stays up, fitting a phone, and fitting three duels, a result and up to 100 baristas on the big screen (src/big_screen.tests). The page tests' Chromium hides its scroll bars, so test/projector.py checks the fit in one that has them. The tiles' colors were only checked by eye.

The app can't tell a typo from a substitute: between a barista's duels, a host can give their entry any name that's free, and its lives and results go with it.

## Finding your way
- src/throwdown.stet is the saved contest, with its queue of unfinished duels, src/state.stet lists the rules on every save, and src/access.stet says who may see and do what. Only src/sides.stet and those rules can reach the table of sides.
- site/src/ has a file for each screen. src/watching.tests, src/ballot.tests and src/hosting.tests use them as a spectator, a judge and a host.
- The page uses Stet's dialogs, menus, toasts, combobox and data table. It leaves widgets/tabs, since each of a throwdown's screens has an address of its own, and MultiSelect, since a judge who has voted can't be taken off. The lives are tiles and not a data table, so that they can be read across a room.

## Putting it online
For a hosting service, run `stet release --verify --target x86_64-linux-gnu` and then `stet deploy docker`, which adds a Dockerfile and out/backup. Ship everything in out/, and give it these settings. `stet doc DEPLOY BACKUPS` has the rest.
- HOST=0.0.0.0 serves other machines, and PORT is 8080 by default. HOSTS lists the names that people call it by, separated by commas, such as notes.example.com or a router's nas.lan or nas.fritz.box. The server refuses any other, apart from an address or a local name such as localhost.
- STET_BEHIND_PROXY=https says that a proxy in front of it handles TLS. With no proxy, as on a local network, set it to `none`. Passwords and cookies then travel unencrypted.
- DATA is the folder that it saves in, which has to be on a disk that lasts. After the first start, set DATA_THERE=1, so that it won't start empty if that disk is missing. Back it up with `out/backup --from FOLDER --to NEW_FOLDER`, and never with cp.
- Take a backup before upgrading from a release that ran one duel at a time, since that can't open the data afterward.
- ADMIN_EMAIL and ADMIN_PASSWORD add an admin. Use an address that's yours, since its mail can reset the password. If no admin can sign in, a new address adds another.
- SMTP is the mail relay's HOST:PORT, and SMTP_LOGIN is user:password@HOST if it needs a login. MAIL_FROM is the sender's address, and SITE_URL is where a mail's links lead.
