# Same Customers

A phone shop's service ratings, recalculated as though every clerk had served the same customers. It's a web app, in Korean and English, written in Stet.

- A **clerk** taps the purpose of each visit, and gets a QR code to show or print. Changing a visit's purpose afterwards always asks first. They see their own ratings, and how far their workload moved their score.
- The **customer** scans the code, or types it at /rate, and gives 1 to 5 stars. That locks the visit's purpose.
- The **manager** sees each month's or quarter's raw and adjusted standings together, and each purpose that was left out. Managers also invite people, and can demote or disable each other, which withdraws that manager's unaccepted invitations. Each may have 100 of those. A manager can remove a visit that's still open, and it stays in the log, marked with who did.

NOTES.md has the rules, and any question that's still open.

## How many ratings it takes

A clerk needs a number of ratings to be ranked for a month, and three times as many counted ratings for a quarter. The store has one such number, from 5 to 100, which the code calls the **threshold**. It's 10 until a manager presses "Change the number" on the standings, which then say who did and when. Lower it if too few clerks are ranked, and raise it if a part-timer's few ratings get a purpose left out for everyone.

Every provisional month and quarter follows it at once, including past ones. A final month keeps the number that it had when it was made final. A quarter keeps the one that it had when its last remaining month was, and that month's question gives the number. Standings and results always give their own number.

## Quarters and final months

Standings and results can be switched between month and **quarter**, and each has its own link, such as /standings?quarter=2027-Q1. A quarter pools its three months' visits, so it can compare a purpose that none of them can. Setting aside stays monthly. That month is then in none of the clerk's own figures for the quarter, though its visits stay in the store's mix. A manager can't set themselves aside, or undo that, unless they're the store's only manager.

From the 4th of the next month, a manager can make a month **final** from its standings. Its scores, places and set-asides then never change, and nobody can undo it. A quarter is final once its three months are, so pay a bonus when the screen says "Final", and not "Provisional".

## Limits

- Clerks hand over the codes, so one who is signed out could use a code themselves, or withhold it. The share of each clerk's visits that were rated only shows the second. A customer who scans a code that their clerk has used is just thanked, and told that the visit has been rated.
- A ranked clerk who withholds all of one purpose's codes gets that purpose left out for everyone. No score is lowered for unrated visits.
- The mix is all visits that weren't removed, rated or not, so made-up visits can shift it, and change who is first. After 72 hours they can't be taken out of it, even by setting their clerk aside.
- A manager who serves customers is ranked like anyone else, and can remove their own open visits, set a rival aside or choose the threshold that suits them. Other managers can see that, though only the threshold's last change is kept, and a store's only manager has nobody to check them.
- A manager can still set themselves aside, or undo that, by demoting or disabling the other managers first. A set-aside doesn't say who made it, and one that's undone leaves no mark.
- A correction doesn't say who made it, so a manager's change to a rival's purpose looks like that clerk's own.
- Who did something is shown by their present name, and names needn't differ. So a manager who takes another's name can't be told from them, and nor can two clerks who share one.
- Clerks see their own place, and may infer what follows from it and from the left-out purposes. When their place changes, a colleague's score is about where theirs is, and with two ranked clerks they know whose. From the number of ranked clerks and the purposes that come back, they may also work out that a colleague was set aside, and for which month, but not why.
- People lists someone as invited even if their link can't be used, as when it has expired, the relay refused their mail, or they were disabled and then enabled. Invite them again.
- A final month's visits, ratings, set-asides and threshold are frozen, and its scores are still worked out from them. So a release that changed the arithmetic would change final standings too.
- Guesses at codes aren't limited. At 50,000 a second, with 400 slips open, a stranger would find one about every three weeks.

## Starting it

    stet build
    ADMIN_EMAIL=you@example.com ADMIN_PASSWORD='a long password' SMTP=log tmp/main

Open http://127.0.0.1:8080, sign in as that manager, and invite clerks under People. `SMTP=log` prints their invitations. To play the customer, use a private window, since nobody who is signed in can rate. Standings appear once a clerk has enough ratings, which is 10 at first, and until then "How it works" has a made-up store to try.

To check a change, run `stet prove --thorough` and `stet test --thorough --scripts`. The tests need Node 22.15 or later, Chromium, Python 3.9 or later, and `stet` on the PATH.

Start reading at src/state.stet, which has the data and its rules, and src/access.stet, which says who may see what. The arithmetic is in share/, and the screens are in site/src/.

## What's proved

For every change to the data, even by code that's added later (src/state_rules.stet):
- A rated visit is never changed or removed, and nor is its rating.
- A visit is never deleted. A removed one says which manager removed it and when, and is never changed, restored or rated.
- No rating is saved in the name of someone who is signed in. That doesn't stop a clerk who signs out (see Limits).
- A rating is for its visit's clerk, and comes within 72 hours.
- A visit keeps the clerk who recorded it, its time, its first purpose and its code.
- Only its clerk or a manager changes a visit, and only within 72 hours. Only a manager removes one, or sets a clerk aside.
- While the store has another manager, nobody adds, changes or removes their own set-aside.
- An invitation is never saved as sent by someone else, and no sender who has 100 gains another.
- Only a manager makes a month final, no sooner than the 4th of the next, and it says who and when. That is never changed or undone.
- No visit, rating or set-aside of a final month is added, changed or removed, whatever the clock says.
- A month or a quarter keeps the threshold that it had as it became final, and that never changes.
- Only a manager changes the store's threshold, and it says who and when. It's always from 5 to 100.

For what people can do today:
- A rating is accepted exactly when the customer isn't signed in, their code is an open visit's, and that visit is still as they saw it. It's saved with their stars and comment, and locks the purpose that they saw.
- Recording adds just one visit, with the purpose that was chosen. An allowed correction, removal or setting aside is accepted, and saved as it was asked for. All four are refused in a final month.
- A manager can make a month final exactly when the 4th has come, and they confirm its present scores, places, set-asides and ratings needed, along with any quarter that it completes. Doing it again changes nothing. It never changes how many ratings a month or a quarter takes.
- A quarter only becomes final by a confirmation that has that quarter and the ratings that it takes. One that has a quarter, for a provisional month, is only accepted if that quarter is then final. That the question shows them is only tested.
- No screen sends a change of purpose until it has asked a question and been told yes (site/src/app.stet). That the question names both purposes is only tested.
- A manager's new threshold is saved exactly when it's a whole number from 5 to 100, and the threshold and the time of its last change are still as they saw them. The number that's already set is always accepted, and changes nothing. No final month or quarter follows a change.

For a month's or a quarter's standings (`whole_report` and `is_fair` in src/reports.stet):
- Each visit counts once, for its own clerk and its present purpose, with its saved stars. A removed one counts for nothing, and puts nobody in the standings.
- In a quarter, a month that a clerk was set aside for is in none of their figures, but they're still listed.
- All clerks need the same number of ratings, which comes with the standings and results. A clerk is ranked for a month exactly when they have that many and aren't set aside, and for a quarter exactly when they have that many that count.
- A month takes the store's threshold while it's provisional, and then the one that it kept. A quarter does the same, times three. One that was final before there was a choice takes 30.
- Every ranked clerk gets the same weights, which are the whole store's visits, rated or not, and set aside or not.
- A purpose is compared exactly when someone is ranked and every ranked clerk has a counted rating for it. Each compared purpose has some weight, and all the others are listed as left out.
- A raw score is the plain average, and an adjusted score is the clerk's averages under those weights. Each is worked out exactly, and then rounded to the nearest hundredth. A place is one more than the number of ranked clerks who scored higher.
- If any purpose is compared, every ranked clerk gets an adjusted score. One who does at least as well as another on every compared purpose never gets a lower one, whatever the mix.
- Nobody is adjusted to below their worst average or above their best, but for rounding.
- Standings and results are called final exactly when each of their months is. A final month says who made it so and when, and a provisional quarter names just its months that aren't final (`finality` in src/finals.stet).

For how far a workload moved a clerk (`effect_on_score` in share/workloads.stet):
- It's their score with their own mix of the compared purposes, less their score with the store's, and is zero if those mixes are the same.

For what today's screens are sent (src/access.stet, src/privacy.stet and each query):
- A manager can get every visit, rating and row of results. A clerk can get all of their own, and no others. Both get removed visits too, but the counter lists only one's own visits of today that weren't removed.
- Of the staff, only a visit's own clerk is given its code, and not once it's removed. That nobody can work a code out, as from the visit's id, is only tested.
- A visit comes with its own clerk's name, and is called open, rated, closed or removed exactly when it is. A removed one comes with its remover's name and the time.
- A customer is only told that a visit has been rated if it has. A removed visit's code gets the same answer as an unknown one.
- A clerk's results, and their row of the standings, give just their own set-aside months in that period, each with its reason. Their results do so even if they had no visits.
- A clerk is told the store's visits for each purpose, which purposes are compared and how many clerks are ranked, but not the store's ratings or stars.
- A colleague's rating makes no difference to what a clerk gets when they open the counter, the log or a visit, even if they're refused. This doesn't cover their results, or their attempts to change something.

The compiler also checks that only the customer's call can make a rating to save, that only two functions can look inside one, and that outside src/state.stet and its rules only one can read a saved code, and only one can make a month's record of being final.

### Where the proofs stop
- **The screens are only tested,** apart from asking before a change of purpose. That includes drawing what the server sent, sending back what a person saw as they rated or confirmed, and using the right figures for a workload's effect. It also includes what a screen works out for itself: each purpose's average, the percentages, and the steps from raw to adjusted.
- **Who is a manager is only tested.** The proofs take Stet's word for who is signed in and their role, and say nothing of who may be invited or promoted. They trust its store too.
- **"Accepted" isn't the last word.** The four checks in the next section come afterwards, and that they let every honest change through is only tested.
- The proofs share four things with the code, which are only tested: which month and day a time is in, how a typed code is tidied, which role counts as a manager, and whether the store has another one who has accepted and isn't disabled.
- A query that's added later could show a colleague's visits, or search the index of codes to work one out. None does today.
- They say nothing of a failed disk, or of a call that panics. Only working out an adjusted score is proved to finish and not to panic, unless Stet's big integers run out of stack. That the rest of the standings work at both ends of the scale is only tested.
- The rules for every change don't check data that's already saved.

## What's checked on every change, but not proved

- Only someone who is signed in records a visit.
- Only a manager sets someone else's name.
- Whoever is saved as a waiting invitation's sender is still a manager, and isn't disabled.
- No two visits have the same code.

## What's only tested

- That a clerk's results give away nothing of a colleague's stars, comments or reason for being set aside, beyond what's under Limits. src/access.tests plays the same scene with two different secrets, and compares the replies.
- That the built server agrees with the proofs. test/busy_month.py compares two months of about 4,000 visits each, two quiet ones and a quarter with exact fractions. They have corrected and removed visits, and unranked and set-aside clerks.
- That inviting saves the sender, and that a withdrawn invitation's link is refused. src/people.tests compares drawn runs of inviting, accepting, disabling and demoting with a model.
- That an invitation stops counting toward the 100 once it's accepted or withdrawn, and that a refused one sends no mail.
- That refusals are in the reader's language. `stet build` doesn't list all of Stet's own, so src/refusals.tests provokes them and looks each up in the catalog. One that's already showing under a field keeps its language until the form is sent again.
- That the log's filters survive a switch of language. src/languages.tests tries every choice of each, both ways.
- That codes and comments stay out of the server's log.
- Accounts and invitations, races, lost replies and restarts, and everything on the screens, including that they name the purposes that were left out.

Three things haven't been tried: scanning a QR code with a real phone, printing a slip, and having a Korean speaker read the Korean screens, which also haven't been seen in a Korean font.

## Stet's parts

Every table is an extra/data_table, and the menus, dialogs, tooltips, avatars, icons and look are Stet's too. This toolchain has no part for charts or QR codes, so those are drawn here. Withdrawn invitations are listed in an alert, and not a toast or a dialog, since the list has to stay while they're typed in again. Month and Quarter are the look's segmented buttons, and not widgets/tabs, since they go to another address and have no panel of their own.

## Putting it online
Stet's pages are experimental. Have clerks open the app at an address that customers' phones can reach, since their slips link to it.

For a hosting service, run `stet release --verify --target x86_64-linux-gnu` and then `stet deploy docker`, which adds a Dockerfile and out/backup. Ship everything in out/, and give it these settings. `stet doc DEPLOY BACKUPS` has the rest.
- HOST=0.0.0.0 serves other machines, and PORT is 8080 by default. HOSTS lists the names that people call it by, separated by commas, such as notes.example.com or a router's nas.lan or nas.fritz.box. The server refuses any other, apart from an address or a local name such as localhost.
- STET_BEHIND_PROXY=https says that a proxy in front of it handles TLS. With no proxy, as on a local network, set it to `none`. Passwords and cookies then travel unencrypted.
- DATA is the folder that it saves in, which has to be on a disk that lasts. After the first start, set DATA_THERE=1, so that it won't start empty if that disk is missing. Back it up with `out/backup --from FOLDER --to NEW_FOLDER`, and never with cp.
- ADMIN_EMAIL and ADMIN_PASSWORD add a manager. Use an address that's yours, since its mail can reset the password. If no manager can sign in, a new address adds another.
- SMTP is the mail relay's HOST:PORT, and SMTP_LOGIN is user:password@HOST if it needs a login. MAIL_FROM is the sender's address, and SITE_URL is where a mail's links lead.
