# Reviews

## 2027-01-08, at 056335b

I found no wrong score, lost data, leak or panic. There are two small bugs on the screens.

### Bugs

1. **Two refusals are in English on the Korean screens.**
   - Input: with the page in Korean, open /people as a clerk, or be demoted while it's open. Or, as a manager whose screen is behind, press 초대 취소 for someone who has just accepted.
   - Right answer: a Korean sentence, as /standings gives a clerk. NOTES.md says that the page is in Korean or English, by the reader's choice.
   - What it did: it said "You don't have permission to do that.", and "That account may be in use, so it can't be withdrawn."
2. **The dialog for changing the number opens unasked.**
   - Input: manager A presses "Change the number" on November's standings. B makes November final, which closes A's dialog. A presses "Next month".
   - Right answer: December's standings with no dialog, since A didn't ask for one.
   - What it did: the dialog opened over them. Nothing was saved.

### For the owner to decide

README.md or NOTES.md allows each of these. I tried them, and each could hurt someone.

1. **Should making a month final warn that it fixes the quarter too?** With October and November final at 10, D was 1st for the quarter, and C 2nd. A manager lowered the number to 5, made December final, and put it back. The quarter is now final at 15 ratings, with C and E 1st and D 3rd. The question named only December, and nothing shows the number's first change any more.
2. **Should one clerk be able to get a purpose left out?** C handed over none of 10 billing disputes' slips, so disputes were left out for everyone, and C was 1st with 5.00. One 1-star rating of a dispute made C 2nd with 2.95. No score is lowered for unrated visits.
3. **Is it acceptable that a clerk can rate their own visits?** With no cookie, as in a private window, their own codes were all accepted. A customer who then scans such a slip is told "Thank you. This visit has been rated."
4. **Should the record of who did something survive a renaming?** Manager B removed their own visit, and renamed themselves "Manager", which was the other manager's name. The visit then gave "Manager" as both its clerk and its remover. Two clerks with one name also look alike in the standings.
5. **May a clerk work out that a colleague was set aside?** When E was, the number of ranked clerks in C's results for that month went from 3 to 2, and billing disputes came back. In a small store that gives away who and which month, though not why.
6. **Should guesses at codes be limited?** 5,000 wrong ones in a row, from one address, were all answered.

### What I tried

- **The built server:** odd thresholds, codes, names, addresses and comments; strangers and clerks asking for what isn't theirs; a repeated request; and two managers demoting each other at once. Codes and comments stayed out of its log, and 3,200 codes showed no bias, nor any link to their visits' ids.
- **Restarts:** a kill while eight callers were rating lost none of 568 confirmed ratings. A second server on the same data refused to start, and restarting didn't bring back a disabled first manager.
- **Size:** a month of 12,000 rated visits gave its standings in 0.03 s and its log in 0.1 s, and the log could be searched in Chromium. Disabling a manager among 1,200 invitations withdrew just their 100.
- **Chromium, with four months of data:** after each of 47 steps, such as another period, a new threshold, a new rating or Back, the screen matched a fresh load. I also tried Korean, the standings on a phone, a purpose corrected under a customer, and two managers changing the number. A decoder of my own read the right link from a slip's QR code.
- **Scenes:** midnight at a month's end, the years 0 and 9999, an outage, lost replies, a disabled clerk's cookie, and a 400-day-old invitation.
- **Not tried:** a real mail relay, a release, backups, a damaged data file, and data from older builds.
