# Same Customers

A phone shop's service ratings, recalculated as though every clerk had served the same customers. It's a web app, in Korean and English, written in Stet.

- A **clerk** taps the purpose of each visit, and gets a QR code to show or print. They see their own ratings, and how far their workload moved their score.
- The **customer** scans the code, or types it at /rate, and gives 1 to 5 stars. That locks the visit's purpose.
- The **manager** sees each month's or quarter's raw and adjusted standings together, and each purpose that was left out. Managers also invite people, and can demote or disable each other, which withdraws that manager's unaccepted invitations. Each may have 100 of those. A manager can remove a visit that's still open, and it stays in the log, marked with who did.

NOTES.md has the rules, and any question that's still open.

## How many ratings it takes

A clerk needs a number of ratings to be ranked for a month, and three times as many counted ratings for a quarter. The store has one such number, from 5 to 100, which the code calls the **threshold**. It's 10 until a manager presses "Change the number" on the standings, which then say who did and when. Lower it if too few clerks are ranked, and raise it if a part-timer's few ratings get a purpose left out for everyone.

Every provisional month and quarter follows it at once, including past ones. A final month keeps the number that it had when it was made final. A quarter keeps the one that it had when its last remaining month was, so look at the quarter before you make that month final. Standings and results always give their own number.

## Quarters and final months

Standings and results can be switched between month and **quarter**, and each has its own link, such as /standings?quarter=2027-Q1. A quarter pools its three months' visits, so it can compare a purpose that none of them can. Setting aside stays monthly. That month is then in none of the clerk's own figures for the quarter, though its visits stay in the store's mix.

From the 4th of the next month, a manager can make a month **final** from its standings. Its scores, places and set-asides then never change, and nobody can undo it. A quarter is final once its three months are, so pay a bonus when the screen says "Final", and not "Provisional".

## Limits

- Clerks hand over the codes, so one who is signed out could use a code themselves, or withhold it. The share of each clerk's visits that were rated only shows the second.
- The mix is all visits that weren't removed, rated or not, so made-up visits can shift it.
- A manager who serves customers is ranked like anyone else, and can remove their own open visits, set a rival aside or choose the threshold that suits them. Other managers can see that, though only the threshold's last change is kept, and a store's only manager has nobody to check them.
- Clerks see their own place, and may infer what follows from it and from the left-out purposes. When their place changes, a colleague's score is about where theirs is, and with two ranked clerks they know whose.
- A final month's visits, ratings, set-asides and threshold are frozen, and its scores are still worked out from them. So a release that changed the arithmetic would change final standings too.
- Guesses at codes aren't limited. At 50,000 a second, with 400 slips open, a stranger would find one about every three weeks.

## Starting it

    stet build
    ADMIN_EMAIL=you@example.com ADMIN_PASSWORD='a long password' SMTP=log tmp/main

Open http://127.0.0.1:8080, sign in as that manager, and invite clerks under People. `SMTP=log` prints their invitations. To play the customer, use a private window, since nobody who is signed in can rate. Standings appear once a clerk has enough ratings, which is 10 at first, and until then "How it works" has a made-up store to try.

To check a change, run `stet prove --thorough` and `stet test --thorough --scripts`. The tests need Node 22.15 or later, Chromium, Python 3.9 or later, and `stet` on the PATH.

Start reading at src/state.stet, which has the data and its rules, and src/access.stet, which says who may see what. The arithmetic is in share/, and the screens are in site/src/.

## What's proved

For every mutation, including any that's added later (src/state.stet):
- A rated visit is never changed or removed, and nor is its rating.
- A visit is never deleted. A removed one says which manager removed it and when, and is never changed, restored or rated.
- No rating is saved in the name of someone who is signed in. A rating is for its visit's clerk, and comes within 72 hours.
- A visit keeps the clerk who recorded it, its time, its first purpose and its code.
- Only its clerk or a manager changes a visit, and only within 72 hours. Only a manager removes one, or sets a clerk aside.
- Nobody saves someone else as an invitation's sender, and nobody is saved as the sender of another once they have 100.
- Only a manager makes a month final, no sooner than the 4th of the next, and it says who and when. That is never changed or undone.
- No visit, rating or set-aside of a final month is added, changed or removed, whatever the clock says.
- A month or a quarter keeps the threshold that it had as it became final, and that never changes. It and the rows above are all that its figures come from.
- Only a manager changes the store's threshold, and it says who and when. Its type keeps it from 5 to 100.

For today's mutations:
- A rating is accepted exactly when its sender isn't signed in, their code is an open visit's, and that visit is still as they were shown it. It's saved with the stars and the comment that were given, and locks the purpose that they saw.
- Unless its month is final, recording adds just one visit, with the purpose that was asked for, and a valid correction, removal or setting aside is accepted, and saved as it was asked for.
- A manager's making a month final is accepted exactly when the 4th has come, and what they confirm is its present scores, places, set-asides and ratings needed. A second time changes nothing, and neither time changes how many ratings any month or quarter takes. That the screen sends what it showed as it asked is only tested.
- A manager's new threshold is accepted, and saved, exactly when it's a whole number from 5 to 100 and the threshold and the time of its last change are still as they saw them. The number that's already set is always accepted, and changes nothing. No final month or quarter follows a change.

For a month's or a quarter's standings, from the saved rows to what the queries return (`whole_report` in src/access.stet, and `is_fair` in src/reports.stet):
- Each of its visits that wasn't removed counts once, for its own clerk and its present purpose, with its saved stars. In a quarter, one from a month that its clerk was set aside for is in none of their figures, but still has them listed. A removed one counts for nothing, and puts nobody in the standings.
- Standings and results come with one number of ratings needed. A clerk is ranked for a month exactly when they have at least that many and haven't been set aside for it, and for a quarter exactly when they have at least that many that count.
- That number is the store's threshold while a month is provisional, and then the one that it kept. A quarter's is three times the store's or its own, in the same way, or 30 if it was final before there was a choice.
- Every ranked clerk gets the same weights, which are the whole store's visits, rated or not, and set aside or not.
- A purpose is compared exactly when someone is ranked and every ranked clerk has a counted rating for it. Each compared purpose has some weight in the adjusted scores, and the list of those left out has just the others.
- A raw score is the plain average, and an adjusted score is the clerk's averages under those weights. Each is worked out exactly, and then rounded to the nearest hundredth. A place is one more than the number of ranked clerks who scored higher.
- For all ratings of one to five stars, and whatever the mix, a clerk who does at least as well as another on every compared purpose gets an adjusted score, and never a lower one. Working it out always ends, and can't panic unless Stet's big integers run out of stack. Nobody is adjusted to below their worst average or above their best, but for rounding.
- Standings and results are called final exactly when each of their months is. A final month comes with who made it so and when, and a provisional quarter with just its months that aren't final (`finality` in src/finals.stet).

For how far a workload moved a clerk (`effect_on_score` in share/workloads.stet):
- It's their score with their own mix of the compared purposes, less their score with the store's, and is zero if those mixes are the same. That the screen passes it the right values is only tested.

For who is sent what (src/access.stet, src/privacy.stet and each query):
- A manager gets every visit, rating and row of results, and a clerk gets all of their own and no others. That includes removed visits, except at the counter. Of the staff, only a visit's own clerk gets its code, and not once it's removed.
- A visit is sent with its own clerk's name, and is called open, rated, closed or removed exactly when it is. A removed one is sent with its remover's name and the time.
- A customer is only told that a visit has been rated if it has. Looking up a removed visit's code gives the same answer as an unknown one.
- A clerk's results, and their row of the standings, give just their own set-aside months in that period, each with its reason. Their results do so even if they had no visits.
- The yardstick that every clerk gets has the store's visits, and no count of ratings or stars.
- A colleague's rating makes no difference to a clerk's replies for the counter, the log or a visit, or even to a refusal.

The compiler also checks that only the customer's mutation can make a rating to save, that only two functions can look inside one, and that outside src/state.stet only one can read a saved code.

### Where the proofs stop
- They end at what an export returns. Sending it and drawing it are only tested.
- They take Stet's word for its store, and for who is signed in and their role.
- They share three things with the code, which are only tested: which month and day a time is in, how a typed code is tidied, and a manager's rank.
- Any query can search the index of codes, so one that was written to could work a code out. None does.
- They say nothing of a failed disk, or, but for working out an adjusted score, of a call that panics. That the rest of the standings work at both ends of the scale is only tested.
- The rules for every mutation are about changes, so they don't check rows that are already saved.

## What's checked on every change, but not proved

- Only someone who is signed in records a visit.
- Only a manager sets someone else's name.
- Whoever is saved as a waiting invitation's sender is still a manager, and isn't disabled.
- No two visits have the same code.

## What's only tested

- That a clerk's results give away nothing of a colleague's stars, comments or reason for being set aside, beyond what's under Limits. src/access.tests plays the same scene with two different secrets, and compares the replies.
- That the built server agrees with the proofs. test/busy_month.py compares two months of about 4,000 visits each, two quiet ones and a quarter with exact fractions. They have corrected and removed visits, and unranked and set-aside clerks.
- That inviting saves the sender, and that a withdrawn invitation's link is refused. src/people.tests compares drawn runs of inviting, accepting, disabling and demoting with a model.
- That an invitation stops counting toward the 100 once it's accepted or withdrawn, and that a refused one sends no mail.
- That codes and comments stay out of the server's log.
- Accounts and invitations, races, lost replies and restarts, and everything on the screens, including that they name the purposes that were left out.

Three things haven't been tried: scanning a QR code with a real phone, printing a slip, and having a Korean speaker read the Korean screens, which also haven't been seen in a Korean font.

## Stet's parts

Every table is an extra/data_table, and the menus, dialogs, tooltips, avatars, icons and look are Stet's too. This toolchain has no part for charts or QR codes, so those are drawn here. Withdrawn invitations are listed in an alert, and not a toast or a dialog, since the list has to stay while they're typed in again. Month and Quarter are the look's segmented buttons, and not widgets/tabs, since they go to another address and have no panel of their own.

## Putting it online
Stet's pages are experimental. Have clerks open the app at an address that customers' phones can reach, since their slips link to it.

For a hosting service, run `stet release --verify --target x86_64-linux-gnu` and then `stet deploy docker`, which adds a Dockerfile and out/backup. Ship everything in out/, and give it these settings. `stet doc DEPLOY BACKUPS` has the rest.
- HOST=0.0.0.0 serves other machines, and PORT is 8080 by default. HOSTS lists the names that people call it by, separated by commas, such as notes.example.com or a router's nas.lan or nas.fritz.box. The server refuses any other, apart from an address or a local name such as localhost.
- STET_BEHIND_PROXY=https says that a proxy in front of it handles TLS. With no proxy, as on a local network, set it to `none`. Passwords and cookies then travel unencrypted.
- DATA is the folder that it saves in, which has to be on a disk that lasts. After the first start, set DATA_THERE=1, so that it won't start empty if that disk is missing. Back it up with `out/backup --from FOLDER --to NEW_FOLDER`, and never with cp.
- ADMIN_EMAIL and ADMIN_PASSWORD add a manager. Use an address that's yours, since its mail can reset the password. If no manager can sign in, a new address adds another.
- SMTP is the mail relay's HOST:PORT, and SMTP_LOGIN is user:password@HOST if it needs a login. MAIL_FROM is the sender's address, and SITE_URL is where a mail's links lead.
