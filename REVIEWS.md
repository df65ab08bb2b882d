# Reviews

## 2027-01-09, of commit abb5635

Four bugs were seen in the built program. None gave a wrong draw, life or total, or gave away a side or a vote.

### What was tried
- 25 throwdowns of random draws, votes, forfeits, late sign-ups, withdrawals, comebacks and changes of pattern. Their 1,038 duels matched a separate tally, and so did the board's tiles in Chromium.
- Strangers on the hosts' and judges' calls, extreme duel numbers and dates, twelve votes or draws at once, a kill mid-vote, and a 50-second outage with screens open.
- Double clicks and taps, a forfeit and a delete from stale screens, and a judge who is taken off and put back.
- Whole evenings on the big screen with 16 to 100 baristas, a 256-barista throwdown to its end, 1,200 accounts, and names that read alike.

### Bugs, worst first
1. **The big screen cuts off the next duel at 1280 by 720.**
   - Input: sign up Ada, Ben, Cy, Di, Ed, Flo, Gus and Hal, with no cafés. Draw duels 1, 2 and 3, and open duel 1's vote. Show the big screen at 1280 by 720, in Chromium with its ordinary scroll bars, which take up room.
   - Right: all of it fits without scrolling, as NOTES.md says under "What people see". Nobody can scroll a projector.
   - Seen: the page is 788 pixels tall and has a scroll bar. Duel 3's pattern and second barista are below the edge, and stay there after a reload. It's 745 pixels before the vote opens, and 788 again at duel 2's vote.
   - With 16 baristas who have full names and cafés, it overflowed at about 40 points in each of two 47-duel evenings. It also did at a few points with 24 and with 36. The eight fit at six other sizes, and with scroll bars hidden.
2. **One name can be signed up twice, with another apostrophe or in Turkish capitals.**
   - Input: sign up `O’Neil` (U+2019), and then `OʼNeil` (U+02BC). Or `O'Neil`, and then `O´Neil` (U+00B4). Or `Şahin Yıldız`, and then `ŞAHİN YILDIZ`.
   - Right: the second is refused. NOTES.md says that two baristas can't have the same name, whatever its case or the style of its apostrophes. The desk tells the host the sides by name alone.
   - Seen: each pair is accepted. With the first, the desk has "Judges' left: O’Neil" and "Judges' right: OʼNeil".
3. **The Results screen names only a judge who disagreed.**
   - Input: Jo, Kit and Lou judge duel 1, and vote left, right, left. Max replaces Jo. Duel 2 ends left, left, left, and duel 3 is judged too. Open Results.
   - Right: "The results show everyone how each judge voted, by name" (NOTES.md).
   - Seen: "2–1 The left cup, Kit disagreed" and "3–0 The left cup, unanimous". Jo, Lou and Max aren't named, so nothing shows who cast five of those six votes, or that the panel changed.
4. **A delete goes through although a barista has just been withdrawn.**
   - Input: press Delete… on the line-up. While it's asking, withdraw a barista from elsewhere. Then press Delete for good.
   - Right: "If someone else has just changed its details or its baristas", the host is told and has to ask again (NOTES.md). That does happen after a sign-up.
   - Seen: the throwdown is deleted at once.

### For the owner to decide
Each of these was seen. The rules allow it, but it could hurt someone.
- **With four or six baristas, drawing ahead keeps the same pairs together.** If the host draws whenever the desk offers it, only the pair who have just finished are free. Six baristas had Ada–Di, Cy–Flo and Ben–Ed four times over, so for twelve duels nobody met a second opponent. The two best could knock one another out. The desk gives no warning. Should it, or should that draw wait?
- **A host can decide a duel, and the result can look like the real panel's.** With the vote open, the host took Jo and Kit off, seated two accounts that they had invited under the same names, and voted from both. The result credits Jo and Kit. Should a change of judge be shown to the room?
- **Any host can hold up someone else's throwdown** by disabling one of its judges. Its next draw is refused until that judge is replaced or enabled.
- **A place can change after it's announced.** Ada is first out of four, in 4th place. Di then withdraws, and Ada is 3rd, though Di outlasted her.
- **A champion may never have poured.** Of three baristas, two finish duel 1 and then withdraw, and the third is crowned.
- **A renaming can be a substitution.** Ada wins duel 1 and is renamed Zed. Zed has her lives and votes, and is shown as duel 1's winner.
- **Names that look the same can both be signed up** if they use different alphabets, as `Ben` and `Вen` (a Cyrillic В) do, or different hyphens, as `Jo-Ann` and `Jo‑Ann` (U+2011) do.
- **The totals climb at a duel's third vote,** and not at each vote. That's NOTES.md's open question. Any sooner would break SPEC.md's blind judging, so this review agrees with it.
