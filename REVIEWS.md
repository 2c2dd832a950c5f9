# Reviews

## 2027-01-08, at 056335b

I found no wrong score, lost data, leak or panic. There are two small bugs on the screens.

### Bugs

1. **Two refusals are in English on the Korean screens.**
   - Input: with the page in Korean, open /people as a clerk, or be demoted while it's open. Or, as a manager whose screen is behind, press 초대 취소 for someone who has just accepted.
   - Right answer: a Korean sentence, as /standings gives a clerk. NOTES.md says that the page is in Korean or English, by the reader's choice.
   - What it did: it said "You don't have permission to do that.", and "That account may be in use, so it can't be withdrawn."
2. **The dialog for changing the number opens unasked.**
   - Input: manager A presses "Change the number" on November's standings. B makes November final, which closes A's dialog. A presses "Next month".
   - Right answer: December's standings with no dialog, since A didn't ask for one.
   - What it did: the dialog opened over them. Nothing was saved.

### For the owner to decide

README.md or NOTES.md allows each of these. I tried them, and each could hurt someone.

1. **Should making a month final warn that it fixes the quarter too?** With October and November final at 10, D was 1st for the quarter, and C 2nd. A manager lowered the number to 5, made December final, and put it back. The quarter is now final at 15 ratings, with C and E 1st and D 3rd. The question named only December, and nothing shows the number's first change any more.
2. **Should one clerk be able to get a purpose left out?** C handed over none of 10 billing disputes' slips, so disputes were left out for everyone, and C was 1st with 5.00. One 1-star rating of a dispute made C 2nd with 2.95. No score is lowered for unrated visits.
3. **Is it acceptable that a clerk can rate their own visits?** With no cookie, as in a private window, their own codes were all accepted. A customer who then scans such a slip is told "Thank you. This visit has been rated."
4. **Should the record of who did something survive a renaming?** Manager B removed their own visit, and renamed themselves "Manager", which was the other manager's name. The visit then gave "Manager" as both its clerk and its remover. Two clerks with one name also look alike in the standings.
5. **May a clerk work out that a colleague was set aside?** When E was, the number of ranked clerks in C's results for that month went from 3 to 2, and billing disputes came back. In a small store that gives away who and which month, though not why.
6. **Should guesses at codes be limited?** 5,000 wrong ones in a row, from one address, were all answered.

### What I tried

- **The built server:** odd thresholds, codes, names, addresses and comments; strangers and clerks asking for what isn't theirs; a repeated request; and two managers demoting each other at once. Codes and comments stayed out of its log, and 3,200 codes showed no bias, nor any link to their visits' ids.
- **Restarts:** a kill while eight callers were rating lost none of 568 confirmed ratings. A second server on the same data refused to start, and restarting didn't bring back a disabled first manager.
- **Size:** a month of 12,000 rated visits gave its standings in 0.03 s and its log in 0.1 s, and the log could be searched in Chromium. Disabling a manager among 1,200 invitations withdrew just their 100.
- **Chromium, with four months of data:** after each of 47 steps, such as another period, a new threshold, a new rating or Back, the screen matched a fresh load. I also tried Korean, the standings on a phone, a purpose corrected under a customer, and two managers changing the number. A decoder of my own read the right link from a slip's QR code.
- **Scenes:** midnight at a month's end, the years 0 and 9999, an outage, lost replies, a disabled clerk's cookie, and a 400-day-old invitation.
- **Not tried:** a real mail relay, a release, backups, a damaged data file, and data from older builds.

## 2027-01-08, a second review, at d24537a

This one looked where the first didn't. I found no wrong score, lost data, leak or panic, and two more small bugs on the screens. The code hasn't changed since the first, so its bugs and questions stand.

### Bugs

1. **On a slow connection, a second tap at the counter gives the visit another purpose.**
   - Input: in Chromium at 1024×768 by touch, or 1280×900 by mouse, with each request taking 300 ms, tap the upper half of Cancellation. The counter is still showing after 0.6 s, so tap the same spot again, 0.75 s after the first.
   - Right answer: one cancellation, since that's the only purpose that the clerk chose. A second tap within half a second does give that.
   - What it did: it saved the visit as a repair, with no question. The slip had appeared 0.12 s before the second tap, too late to react to, with Repair under "Wrong purpose?" at that spot. Its heading does then say Repair. Once the customer had given 1 star, a manager couldn't put it right.
2. **Switching language empties a filtered log.**
   - Input: in Visits, for a month with 12 repairs, filter Purpose by Repair, and press 한국어.
   - Right answer: the same 12 visits, since only the language changed.
   - What it did: it said 결과가 없습니다 ("No results"). The filter's menu had both 수리 with 12 visits, and "Repair" with 0.

### For the owner to decide

README.md or NOTES.md allows each of these, or doesn't say. I tried them, and each could hurt someone.

1. **Should a manager be able to set themselves aside, or undo that?** Manager B averaged 5, 5 and 1 over three months, and was 2nd for the quarter with 3.67. B set their own December aside, and was 1st with 5.00. When manager A set B aside for November, B undid it and made November final, so A couldn't do it again. No screen says who set someone aside, or that it was undone.
2. **Should a correction say who made it?** Manager B changed rival C's billing dispute to a new phone, and its 2 stars then counted among C's new phones. The visit names only C, so it looks like C's own doing. A removal does name its manager.
3. **Should there be a way to take made-up visits out of the mix after 72 hours?** C was 2nd with 3.50, and D 1st with 4.00. C recorded 30 new phones that nobody rated, and was 1st with 4.14. In the next month, when a manager would check before paying, removing one was refused as too old. Setting C aside left all 30 in the mix.
4. **Should People say when an invitation can't be used?** A relay refused one address, and only the server's log said so. Disabling and then enabling an invitee killed their link, and sent no other. Both were still listed as invited.

### What I tried

- **Older data:** stores from the builds at 4baffcc, 9c11d3f and 6af5648 kept every visit and score, and the oldest one's slip, session and invitation still worked. Months and a quarter that were already final stayed at 10 and 30 when the number changed. The build at 6af5648 refused the upgraded data, and left it whole.
- **Damaged data, with a release's binary:** each file deleted, emptied, cut short or with a bit flipped. The server either refused to start or had all 200 visits. Replacing the journal while it ran lost nothing, and nor did reaching a limit on a file's size, after 572 confirmed ratings.
- **Mail, through a small SMTP relay of my own:** refused, deferred and hanging addresses among good ones, an outage across a restart, Korean addresses, and five settings of SITE_URL. A withdrawn invitation's waiting mail wasn't sent.
- **Accounts:** inviting an address that's in use, a reset link after being disabled, resending, a changed password, and ADMIN_EMAIL set to a clerk's, an invitee's or a disabled manager's address.
- **What the screens work out for themselves:** 64 results screens, from a random year of 1,322 visits, matched exact fractions in their averages, weights, steps and workload's effect.
- **Chromium:** a shared computer with several tabs, Back after signing out, a session that ends, and nine tabs over plain HTTP. Customers who share a tablet, go offline, load slowly or lose a race for one code. Other time zones and languages, and the log's search and filters. A slip printed to PDF took one page on A4, 80 mm and 58 mm paper.
- **Not tried:** backups and the Dockerfile, since this toolchain lacks the tool that `stet deploy docker` needs, and the guides to both. For a like reason, `stet release --verify` passed but didn't verify. Nor did I try a relay with TLS or a login, a proxy, or another browser.
