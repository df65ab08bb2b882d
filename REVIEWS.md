# Reviews

## 2027-01-09, of commit abb5635

Four bugs were seen in the built program. None gave a wrong draw, life or total, or gave away a side or a vote.

### What was tried
- 25 throwdowns of random draws, votes, forfeits, late sign-ups, withdrawals, comebacks and changes of pattern. Their 1,038 duels matched a separate tally, and so did the board's tiles in Chromium.
- Strangers on the hosts' and judges' calls, extreme duel numbers and dates, twelve votes or draws at once, a kill mid-vote, and a 50-second outage with screens open.
- Double clicks and taps, a forfeit and a delete from stale screens, and a judge who is taken off and put back.
- Whole evenings on the big screen with 16 to 100 baristas, a 256-barista throwdown to its end, 1,200 accounts, and names that read alike.

### Bugs, worst first
1. **The big screen cuts off the next duel at 1280 by 720.**
   - Input: sign up Ada, Ben, Cy, Di, Ed, Flo, Gus and Hal, with no cafés. Draw duels 1, 2 and 3, and open duel 1's vote. Show the big screen at 1280 by 720, in Chromium with its ordinary scroll bars, which take up room.
   - Right: all of it fits without scrolling, as NOTES.md says under "What people see". Nobody can scroll a projector.
   - Seen: the page is 788 pixels tall and has a scroll bar. Duel 3's pattern and second barista are below the edge, and stay there after a reload. It's 745 pixels before the vote opens, and 788 again at duel 2's vote.
   - With 16 baristas who have full names and cafés, it overflowed at about 40 points in each of two 47-duel evenings. It also did at a few points with 24 and with 36. The eight fit at six other sizes, and with scroll bars hidden.
2. **One name can be signed up twice, with another apostrophe or in Turkish capitals.**
   - Input: sign up `O’Neil` (U+2019), and then `OʼNeil` (U+02BC). Or `O'Neil`, and then `O´Neil` (U+00B4). Or `Şahin Yıldız`, and then `ŞAHİN YILDIZ`.
   - Right: the second is refused. NOTES.md says that two baristas can't have the same name, whatever its case or the style of its apostrophes. The desk tells the host the sides by name alone.
   - Seen: each pair is accepted. With the first, the desk has "Judges' left: O’Neil" and "Judges' right: OʼNeil".
3. **The Results screen names only a judge who disagreed.**
   - Input: Jo, Kit and Lou judge duel 1, and vote left, right, left. Max replaces Jo. Duel 2 ends left, left, left, and duel 3 is judged too. Open Results.
   - Right: "The results show everyone how each judge voted, by name" (NOTES.md).
   - Seen: "2–1 The left cup, Kit disagreed" and "3–0 The left cup, unanimous". Jo, Lou and Max aren't named, so nothing shows who cast five of those six votes, or that the panel changed.
4. **A delete goes through although a barista has just been withdrawn.**
   - Input: press Delete… on the line-up. While it's asking, withdraw a barista from elsewhere. Then press Delete for good.
   - Right: "If someone else has just changed its details or its baristas", the host is told and has to ask again (NOTES.md). That does happen after a sign-up.
   - Seen: the throwdown is deleted at once.

### For the owner to decide
Each of these was seen. The rules allow it, but it could hurt someone.
- **With four or six baristas, drawing ahead keeps the same pairs together.** If the host draws whenever the desk offers it, only the pair who have just finished are free. Six baristas had Ada–Di, Cy–Flo and Ben–Ed four times over, so for twelve duels nobody met a second opponent. The two best could knock one another out. The desk gives no warning. Should it, or should that draw wait?
- **A host can decide a duel, and the result can look like the real panel's.** With the vote open, the host took Jo and Kit off, seated two accounts that they had invited under the same names, and voted from both. The result credits Jo and Kit. Should a change of judge be shown to the room?
- **Any host can hold up someone else's throwdown** by disabling one of its judges. Its next draw is refused until that judge is replaced or enabled.
- **A place can change after it's announced.** Ada is first out of four, in 4th place. Di then withdraws, and Ada is 3rd, though Di outlasted her.
- **A champion may never have poured.** Of three baristas, two finish duel 1 and then withdraw, and the third is crowned.
- **A renaming can be a substitution.** Ada wins duel 1 and is renamed Zed. Zed has her lives and votes, and is shown as duel 1's winner.
- **Names that look the same can both be signed up** if they use different alphabets, as `Ben` and `Вen` (a Cyrillic В) do, or different hyphens, as `Jo-Ann` and `Jo‑Ann` (U+2011) do.
- **The totals climb at a duel's third vote,** and not at each vote. That's NOTES.md's open question. Any sooner would break SPEC.md's blind judging, so this review agrees with it.

## 2027-01-09, a second review, of commit eb8628b

This looked where the review above didn't, and saw three more bugs in the built program. Only the first can change a result. The code hasn't changed since that review, so its four weren't tried again.

### What was tried
- Accounts: joining, invitations that are repeated or deleted, reset links, odd passwords, and a host's calls on other people's accounts. Sessions that end with the desk or the big screen open, Back after signing out, and a judge signing in over a host's desk.
- Typing ahead on a slow network, two hosts renaming one barista, a held Enter key, double clicks on People, and jumping between two throwdowns' desks or ballots.
- The Results table's search, filter and order by duel. Markup in names, the pages that the server draws, three time zones, and phones of 320 by 568 and 667 by 375.
- Seven whole evenings of 24 baristas on the big screen, whose names never fell below 19 pixels.
- Plain HTTP under a local network's name, eight tabs in one browser, no mail relay and a dead one, and restarts mid-vote. With 150 saved throwdowns and 300 simulated spectators, each duel reached the big screen within half a second.
- Not tried: `stet deploy docker`, out/backup and a release's verification, whose tools this copy of Stet lacks, or mail through a working relay.

### Bugs, worst first
1. **A stranger can pass for a judge in the host's picker, and be given their seat.**
   - Input: a stranger creates an account as stranger@example.org. Their name is `Nia (nia@example.com)`, then 78 em spaces (U+2003), then a full stop. Nia then creates hers, as Nia at nia@example.com. On the line-up, the host types `nia@example.com` in "Add a judge", and presses Enter.
   - Right: Nia is seated, or the host can see which account is hers. Anyone can join under any name, so the address is all that the host has to go by, and a stranger mustn't get a judge's vote.
   - Seen: the picker has two rows that both read "Nia (nia@example.com)", at 1280 by 720 and on a phone. The stranger's is first and is highlighted, and their real address is out of sight unless the list is scrolled sideways. They're seated, and the panel too says "Nia (nia@example.com)", with a gap and a stray dot. Their vote decided duel 1 by two to one, and Nia was told that she isn't on the panel.
2. **Searching the results misses a duel by its label, and finds duels that a barista wasn't in.**
   - Input: sign up Ada, Ben, Cy, Di, Ed, Flo, Gus and Hal, and judge twelve duels, each two to one. On Results, search for `Duel 12`, and then for `Ed` or `Di`.
   - Right: the row that reads "Duel 12", and then that barista's three duels, as a search for `Ada` gives hers.
   - Seen: `Duel 12` gives "No results", though `12` finds it. `Ed` and `Di` each give all twelve duels, since every split vote says "disagreed".
3. **A pattern can be shown with another's drawing.**
   - Input: add the pattern `Monk’s head`, with the curled apostrophe (U+2019) that a phone types. Or add `Swan with a heart`, or `Bearded man`.
   - Right: the first has the monk's head, since NOTES.md makes it the same name as `Monk's head`. The others aren't shown as a plain heart and a bear, which are patterns of their own.
   - Seen: the first is a swirl on the line-up, the big screen and both cups of the ballot. The built-in `Monk's head` is then no longer offered, and is refused as "on the list already". The line-up draws the others as the heart and the bear.

### For the owner to decide
Each of these was seen too.
- **Typing a judge's whole address can seat someone else, with no trickery.** With two Sams, `sam@example.com` and Enter seated isam@example.com, who had joined first. The picker did list both addresses, but the panel then says only "Sam". Should an exact address come first, and the panel show it?
- **Nothing on the line-up or the desk says that a judge hasn't accepted their invitation.** Max was invited at a mistyped address, and seated. The draw went through, and once the cups were down the desk said "Max is deciding". Another host then deleted the invitation, and it said "Someone who has left is deciding".
- **With no mail relay, there can be no duel.** Joining and inviting are both refused, so there are no judges. `SMTP=log` is refused too once the server is set up for a local network. README.md describes running on one, and doesn't say that it needs a relay.
- **Nobody can correct an account's name once it's in use,** not even its owner or an admin. A judge's typo, or a rude name, is on the big screen whenever they judge. The first admin is always "Admin".
- **A host can enable a member whom an admin has disabled.** That member can then sign in again.
- **Sending an invitation again replaces its name and role.** Pia was invited as an admin. Inviting her again as a member, which is the form's default, made her one.
- **A latecomer pours back to back, and can be out within three duels.** One who joined 16 baristas after duel 24 was drawn for duels 25, 26 and 27 with no break, and lost all three lives in them.
- **More names get past the test for sameness.** `Mary Ann` and `MaryAnn` are both accepted, though NOTES.md says that spacing makes no difference. `Aenn`, and `nneA` after a right-to-left override (U+202E), make two tiles that look the same. A name of just U+2800 makes a blank one.
