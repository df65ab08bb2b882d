# Three Lives Latte Throwdown

This is a web app for running a latte art contest that has no bracket. A host signs up the baristas, and the app draws each duel from those who have poured least. Three judges vote blind on their phones, the loser gives up one of three lives, and the last barista standing wins. The host can have up to three duels drawn at once, so that one pair pours while another is judged. Spectators need no account, and watch on a phone or a big screen.

SPEC.md is the owner's brief, and NOTES.md has the rules that aren't given here.

## Running a first duel
This example runs on one machine. Start the server from this folder, and keep its terminal in sight, since it prints each mail instead of sending it.

    ADMIN_EMAIL=host@example.com ADMIN_PASSWORD=a-long-password stet run

It builds the app first. When it says that it's listening, open http://127.0.0.1:8080.

1. **Sign in as the host.** Press **Judge or host? Sign in**, and use the address and password above.
2. **Invite three judges.** Open the menu at the top right, and choose **People**. Invite Jo at jo@example.com, Kit at kit@example.com and Lou at lou@example.com, each as a member. For each of them, the terminal prints `You're invited`, with a link in quotes on the next line.
3. **Sign each judge in.** Give each a browser or a browser profile of their own, since the tabs of one profile share an account. Open that judge's link there, choose a password such as `a-judges-password`, and press **Set password**. Then press **Sign in with it**, and sign in with their address.
4. **Start a throwdown.** As the host, press **Three Lives** at the top left, and then **New throwdown**. Name it Practice, and press **Create**.
5. **Fill in the line-up.** Sign up Ada and Ben as baristas. In **Add a judge**, type jo@example.com and press Enter, and do the same for Kit and Lou. Three patterns are listed already.
6. **Draw the duel.** Go to **Run**, and press **Draw duel 1**. Ada and Ben are called to the machine, with a pattern to pour.
7. **Place the cups.** Press **Show the sides** to see whose cup goes on the judges' left, and then press **Cups are down, open the vote**.
8. **Vote.** Each judge presses **Practice** on their first screen to get their ballot. Jo and Lou press **Left cup** and then **Vote for the left cup**, and Kit does the same for the right.
9. **See the result.** At the third vote, every screen shows who poured which cup. The barista on the left has won, and the other has 2 lives left. **Results** lists the duel as 2–1, with Jo and Lou for the left cup and Kit for the right.

Repeat from step 6 until there's a champion. If a barista has no cup to put down, press **Forfeit** instead of opening the vote. **Show on a big screen**, on the board, gives the view for a projector. Ctrl-C stops the server, and all that it saved stays in the folder data/.

For a real evening, the judges' phones have to reach the server, so read "Putting it online" below. An admin can make other people hosts on **People**, and can demote or disable any other admin there.

## Limits
- Once other machines can reach the server, nobody can join or be invited without a mail relay, even on a local network. Without one, there can be no judges.
- Searching Results matches any part of a row's words, so `Ed` also finds Fred's duels. `Duel 2` finds nothing.
- A pattern's drawing goes by the built-in names within its own. "Swan with a heart" is drawn as a heart, and "Monk’s head" with a curled apostrophe is drawn as a swirl.
- The big screen tells the room the address that it was opened by, so open it by one that phones can reach.
- The app knows accounts, and not people. A host could invite a second account of their own and judge with that, and nothing stops a judge from watching the pour.
- The start of an address offers any account that begins so, such as nia@example.com.au while Nia has yet to join. So read the row before you seat a judge.
- Not every lookalike name is caught. Mary Ann and MaryAnn can both sign up, and so can Ben and Вen, whose В is Cyrillic.
- The app can't tell a typo from a substitute. Between a barista's duels, a host can give their entry any name that's free, and its lives and results go with it.

## What's proved
`stet prove` shows that these hold for every input.

- **The draw is fair.** It takes two different baristas who are *free*: they have lives left, haven't withdrawn and have no unfinished duel. Nobody still competing has poured less than either, counting an unfinished duel as a pour. Of the free opponents who have poured equally little, the first barista gets one whom they've met least. The pattern is a listed one that the pair has attempted least, and the sides are a separate coin toss.
- **The draw waits only when it should.** A host's next draw goes through just when two baristas are free, there's a pattern, and there are three judges whose accounts haven't been disabled or deleted, unless it has to wait. It waits if three duels are unfinished, or if it would pass over someone in one of them. With exactly four or six still competing, it also waits *to mix the pairs* if anyone in an unfinished duel has poured no more than one of the new pair.
- **Each duel costs one life.** A host can open the vote of the oldest unfinished duel, and of no other, or record a forfeit until it's open. Each judge on the panel then gets one vote. The third takes a life from the barista whom the desk put on the side that got fewer, and a forfeit takes one from whoever forfeits. Nobody loses a fourth, and no draw, vote or result is ever changed.
- **Judging is blind.** Until a duel's third vote, its sides make no difference to the ballot, the board, the results or any vote before that one, and the desk gives them only to that throwdown's hosts. Until then, a judge's choice makes no difference to any screen's data about a throwdown but their own ballot, or to any request that changes or deletes one.
- **The board is true.** It lists each barista once, with their own lives, and says who is out and who is champion. Those shown as withdrawn come after the rest, and those who are out come last. Each group goes by lives, then by place, and then by who signed up first. The board has each unfinished duel's number, pair and pattern, and each result's winner, loser and winning cup. A barista's total is the votes for their cup, out of three for each of their duels that was judged.
- **Only its hosts run a throwdown.** Nobody else changes its line-up or draws its duels, though a host who isn't judging it can join them unasked. None of them can judge it, and only its starter or an admin among them can delete it.
- **The line-up can't undo the contest.** Nobody signs up after a knockout, is removed once drawn, or is renamed or withdrawn during their duel. A judge who has voted stays until that duel is decided. A withdrawn barista can be brought back just if nobody has been knocked out since. Once there's a champion, no barista joins, leaves or comes back.
- **A barista's name stays theirs.** Nobody is given another's name, or one that another has had since their first draw, or a new name that's blank or has a direction override. Deciding which names are the same, blank or overridden is only tested, and what's proved about the desk needs the pair's names to differ.
- **An address picks one judge.** Of the accounts that the page has loaded, the picker offers nobody else for an account's whole address. For any text with an @, it offers only those whose addresses start with that.

The rules on how a throwdown may change, which src/state.stet lists, are proved of any request that's added later too, and are checked on every save. The coin toss, the ties, the check of the judges' accounts and the secrets are proved only of today's requests.

Apart from the picker's, the proofs end at what the server answers. They say nothing of the page, the log, how long a reply takes, or a call that panics, which saves nothing. Nor do they cover data from a backup or another release. They trust the store to save one change at a time, the sign-in code to say who is calling, and the system's random numbers to be fair.

## What's only tested
`stet test --scripts` runs the tests, which need Node 22.15 or later, Python 3 and Chromium. Two rules aren't proved, but are checked on every save: a judged result has three votes from different judges with most for its winning cup, and only a host can set someone else's name. The rest of these rely on the tests alone.

- Chance really does settle the draw's ties, and waiting really does give four or six baristas new opponents.
- A host's other valid changes go through, and nobody has two seats on a panel. A host is warned before a withdrawal that leaves a champion, and a delete from a stale screen is refused.
- The board has the right places, wins, pours and withdrawals, and says rightly who has voted and how. The totals change no place and no draw.
- Patterns' names follow the rules. The picker leaves out those who can't be seated, and seats the one that's picked.
- Accounts and roles work, each request is open only to those who may send it, and no other request gives a vote away.
- Nothing goes wrong when requests arrive together, twice or late, when replies are lost, or when the server crashes. Data from three earlier releases still opens.
- The screens say what they should, and fit a phone and a projector. The tiles' colors were only checked by eye.

## Finding your way
- src/throwdown.stet is the saved contest, and src/throwdown_versions.stet upgrades an older one. src/access.stet says who may see and do what. src/state.stet lists the rules on every save, and src/rules.stet and src/line_up_rules.stet spell them out.
- src/secrecy.stet, src/secret_votes.stet and src/verdict.stet hold only proofs. The other claims stand beside the code that they're about.
- src/evening.tests has the steps by which the tests play an evening, and test/evening.py has them for the scripts that run the built server. src/model.tests sends random requests, and compares the server with a plain tally after each.
- site/src/ has a file for each screen. The page uses Stet's dialogs, menus, toasts, combobox and data table. It leaves widgets/tabs, since each of a throwdown's screens has an address of its own, and MultiSelect, since a judge who has voted can't be taken off. The lives are tiles and not a data table, so that they can be read across a room.

## Putting it online
For a hosting service, run `stet release --verify --target x86_64-linux-gnu` and then `stet deploy docker`, which adds a Dockerfile and out/backup. Ship everything in out/, and give it these settings. `stet doc DEPLOY BACKUPS` has the rest.
- HOST=0.0.0.0 serves other machines, and PORT is 8080 by default. HOSTS lists the names that people call it by, separated by commas, such as notes.example.com or a router's nas.lan or nas.fritz.box. The server refuses any other, apart from an address or a local name such as localhost.
- STET_BEHIND_PROXY=https says that a proxy in front of it handles TLS. With no proxy, as on a local network, set it to `none`. Passwords and cookies then travel unencrypted.
- DATA is the folder that it saves in, which has to be on a disk that lasts. After the first start, set DATA_THERE=1, so that it won't start empty if that disk is missing. Back it up with `out/backup --from FOLDER --to NEW_FOLDER`, and never with cp.
- Take a backup before upgrading from a release that ran one duel at a time, since that can't open the data afterward.
- ADMIN_EMAIL and ADMIN_PASSWORD add an admin, and there is no host until they have. Use an address that's yours, since its mail can reset the password. If no admin can sign in, a new address adds another.
- SMTP is the mail relay's HOST:PORT, and SMTP_LOGIN is user:password@HOST if it needs a login. MAIL_FROM is the sender's address, and SITE_URL is where a mail's links lead.
