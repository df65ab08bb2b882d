# Three Lives Latte Throwdown

A latte art contest with no bracket. A host signs up baristas, and the app draws each duel from those who have poured least. Three judges vote blind on their phones, the loser gives up a life, and the last barista standing wins. Spectators watch without an account, on a phone or a big screen. NOTES.md has the rules.

## Starting it

    ADMIN_EMAIL=you@example.com ADMIN_PASSWORD=a-long-password stet run

Open the address that it prints, sign in, and press **New throwdown**. On **Line-up**, sign up the baristas and choose three judges, each of whom needs an account. `stet run` prints the mail that they'd be sent. Then draw each duel from **Run**.

The server also starts with no settings, but has no host until it's given those two. An admin makes other people hosts at /people, and can demote or disable any other admin.

## What's proved
`stet prove` shows these for every input, taking the store's word that it saves one change at a time.

- **The draw** (src/draw.stet). It's of two different baristas who have lives left and haven't withdrawn. Nobody who has poured less is left waiting, and the pair hasn't attempted any listed pattern less. It finds a duel whenever there are two such baristas and a pattern.
- **The vote** (src/judging.stet). The first two votes cost nothing. Given the sides, the third takes one life from the barista whose cup got fewer, and none from anyone else. A forfeit takes one from the barista who forfeits.
- **No mutation gets round those** (src/rules.stet). None draws unfairly, redraws a duel, moves its cups, ends it with other than one result between its two baristas, changes an earlier result, or takes a fourth life. None adds a vote but the caller's own, as a judge on the panel, or changes one. Only a throwdown's hosts change its line-up or draw, and none of them can be put on its panel. A host can still delete a whole throwdown.
- **Judging is blind** (src/secrecy.stet). The ballot, the board and the results are the same whichever side the cups of the duel that's on are on. So is the host's desk, for anyone who isn't one of that throwdown's hosts, and so is all that the first two votes save or answer. The compiler checks that only the desk's lookup and the vote can read the sides.

The types also check, on every save, that a judged result has three votes from different judges, and that its winning cup got most.

## What's only tested
`stet test --scripts` runs the tests. They need Node 22.15 or later, Python 3 and Chromium.

- Counting lives, pours and attempts from the results, which the proofs above rely on.
- That the host is told the same sides that the votes are counted by, and that the sides and the ties are left to chance.
- That nobody sees how a judge voted before the third vote.
- Votes that arrive together, twice or late, lost replies, crashes and restarts.
- Who may call what, the rules for signing up and withdrawing, and all that the page shows.

The app can't stop a judge from watching the pour, or a host from judging under a second account.

## Finding your way
- src/throwdown.stet is the saved contest, src/state.stet lists the rules on every save, and src/access.stet says who may see and do what.
- site/src/ has a file for each screen. src/watching.tests, src/ballot.tests and src/hosting.tests use them as a spectator, a judge and a host.
- The page uses Stet's dialogs, menus, toasts, combobox and data table. It leaves widgets/tabs, since each of a throwdown's screens has an address of its own, and MultiSelect, since a judge who has voted can't be taken off. The lives are tiles and not a data table, so that they can be read across a room.

## Putting it online
For a hosting service, run `stet release --verify --target x86_64-linux-gnu` and then `stet deploy docker`, which adds a Dockerfile and out/backup. Ship everything in out/, and give it these settings. `stet doc DEPLOY BACKUPS` has the rest.
- HOST=0.0.0.0 serves other machines, and PORT is 8080 by default. HOSTS lists the names that people call it by, separated by commas, such as notes.example.com or a router's nas.lan or nas.fritz.box. The server refuses any other, apart from an address or a local name such as localhost.
- STET_BEHIND_PROXY=https says that a proxy in front of it handles TLS. With no proxy, as on a local network, set it to `none`. Passwords and cookies then travel unencrypted.
- DATA is the folder that it saves in, which has to be on a disk that lasts. After the first start, set DATA_THERE=1, so that it won't start empty if that disk is missing. Back it up with `out/backup --from FOLDER --to NEW_FOLDER`, and never with cp.
- ADMIN_EMAIL and ADMIN_PASSWORD add an admin. Use an address that's yours, since its mail can reset the password. If no admin can sign in, a new address adds another.
- SMTP is the mail relay's HOST:PORT, and SMTP_LOGIN is user:password@HOST if it needs a login. MAIL_FROM is the sender's address, and SITE_URL is where a mail's links lead.
