# Same Customers

This is a web app that ranks a phone shop's clerks by their customers' ratings, as though every clerk had served the same customers. A clerk who takes the billing disputes gets fewer stars than one who sells the new phones, however good they are. So the app averages each clerk's ratings by the purpose of the visit, and combines those averages by the whole store's mix of visits. It's in Korean and English, and is written in Stet.

- A **clerk** taps the purpose of each visit, and gets a QR code to show or print. They see their own ratings, and how far their workload moved their score.
- The **customer** scans the code, or types it at /rate, and gives 1 to 5 stars. That locks the visit's purpose.
- The **manager** invites the staff, and sees the raw and adjusted standings together, with each purpose that was left out.

## From starting it to the first standings

Build the server and start it:

    stet build
    ADMIN_EMAIL=you@example.com ADMIN_PASSWORD='a long password' SMTP=log tmp/main

1. Open http://127.0.0.1:8080, and sign in with that address and password. A link in the header switches the language.
2. A clerk needs 10 ratings to be ranked. To get there sooner, press "Change the number", and save 5.
3. Under People, invite C at c@example.com and D at d@example.com. `SMTP=log` makes the server print each invitation's link.
4. Open C's link, choose a password, and sign in as C. For each of C's five visits below, tap its purpose, write down its code, and press "Next customer". Then do the same for D.

   | Clerk | New phone | Billing dispute |
   |-|-|-|
   | C | four visits, rated 5 | one visit, rated 2 |
   | D | one visit, rated 5 | four visits, rated 3 |

5. Sign out, from the round button at the end of the header, since staff can't rate. Enter each code at http://127.0.0.1:8080/rate, and give it its stars.
6. Go back to http://127.0.0.1:8080, and sign in as the manager. The standings now say:

   | Clerk | Raw place | Raw score | Adjustment | Adjusted score | Adjusted place |
   |-|-|-|-|-|-|
   | D | 2nd | 3.40 | +0.60 | 4.00 | 1st |
   | C | 1st | 4.40 | −0.90 | 3.50 | 2nd |

Half of the store's visits were for new phones and half were disputes, so D's adjusted score is (5 + 3) / 2, and C's is (5 + 2) / 2. The screen names the other four purposes as left out, and stars the two averages that rest on one rating. Under "My results", D is told that their workload held their score down by 0.60 stars.

## Running a store with it

**Choose how many ratings it takes.** That number is the threshold, from 5 to 100. Lower it if too few clerks are ranked, and raise it if a part-timer's few ratings get a purpose left out for everyone. You can also set one clerk aside for a month, from their results.

**Look at a quarter** by switching from Month to Quarter. It pools three months' visits, so it can compare a purpose that none of them can, and it takes three times as many ratings. Each period has its own link, such as /standings?quarter=2027-Q1.

**Make a month final before you pay on it,** which you can do from the 4th of the next month. Until then its standings follow every change to the threshold and the set-asides. Afterwards they never change, and nobody can undo that. A quarter is final once its three months are.

NOTES.md has the rules in full.

## What's proved

The compiler proves these for every change to the data, even one made by code that's added later:
- A visit is never deleted, and keeps its clerk, time, first purpose and code. Only its clerk or a manager changes it, and only within 72 hours.
- A rating is for its visit's clerk, comes within 72 hours, and is never saved by someone who is signed in. Neither it nor its visit is ever changed afterwards.
- Only a manager removes a visit, sets a clerk aside, changes the threshold or makes a month final. All but the set-aside say who did it and when. A removed visit is never changed or rated.
- While the store has another manager, nobody makes, changes or undoes their own set-aside.
- A month can't be made final before the 4th of the next. After that it stays final, and its visits, ratings and set-asides never change. A month or a quarter keeps the threshold that it had as it became final.
- Nobody sends an invitation in another's name, or gains one when they have 100.

It proves these about what people can do today:
- A rating is accepted exactly when the customer isn't signed in, their code is an open visit's, and the visit is as they saw it. It's saved as they gave it.
- Recording adds just one visit, with the chosen purpose. An allowed correction, removal or setting aside is accepted and saved as asked. A final month refuses all four.
- No screen sends a change of purpose without asking a question and being told yes.
- A month is made final exactly when it's due, and a manager confirms its present scores, places, set-asides and ratings needed, along with any quarter that it completes. Doing it again changes nothing. No quarter becomes final unless the confirmation had that quarter and the ratings that it takes.
- A new threshold is saved exactly when it's a whole number from 5 to 100, and the threshold and the time of its last change are as the manager saw them. Saving the present number is always accepted, and changes nothing.

It proves these about the standings:
- Each visit that wasn't removed counts once, for its own clerk and its present purpose, with its saved stars. A quarter leaves a clerk's set-aside months out of their own figures.
- A clerk is ranked exactly when they have enough counted ratings and, for a month, aren't set aside. Everyone needs the same number, which is the threshold or what a final period kept of it, and three times that for a quarter.
- A purpose is compared exactly when someone is ranked and every ranked clerk has a counted rating for it. Everyone gets the same weights, which are the whole store's visits.
- Raw and adjusted scores are worked out exactly, and then rounded to the nearest hundredth. A place is one more than the number of ranked clerks who scored higher.
- If any purpose is compared, every ranked clerk gets an adjusted score, which lies between their worst and best averages but for rounding. One who does at least as well as another on every compared purpose never gets a lower one.
- A workload's effect is the clerk's score with their own mix less their score with the store's, and is zero if the mixes are the same.
- A period is called final exactly when each of its months is.

It proves these about what today's screens are sent:
- A manager can get every visit, rating and row of results, and a clerk all of their own and no others. Visits come as they were saved, and results name just that clerk's set-aside months, with the reasons. The counter lists only one's own visits of today that weren't removed.
- Of the staff, only a visit's own clerk gets its code, and not once it's removed. A removed visit's code is answered as an unknown one, and a customer is only told that a visit has been rated if it has.
- A clerk's results give the store's visits for each purpose, but not its ratings or stars. A colleague's rating makes no difference to what a clerk gets from the counter, the log or a visit's page.

The compiler also checks that only the customer's call can make a rating, and that every look inside one goes through one of two functions in src/access.stet. Outside src/state.stet and its rules, only one function can read a code, and only one can make a month's record of being final.

## What's only tested

- **The screens are only tested,** apart from asking before a change of purpose. That includes the words of each question, naming the left-out purposes, sending back what a person saw, and the figures that a screen works out for itself, such as averages, percentages and the steps from raw to adjusted.
- **Accounts and invitations are only tested,** apart from who sends an invitation and the limit of 100. The proofs take Stet's word for who is signed in and their role, and they trust its store.
- **Four rules are checked on every change, and not proved.** Only someone who is signed in records a visit, only a manager sets someone else's name, an invitation's sender is still a manager who isn't disabled, and no two visits share a code. That these let every honest change through is only tested.
- **The proofs share four things with the code,** so those are only tested. They are which month and day a time is in, how a typed code is tidied, which rank is a manager's, and whether the store has another manager.
- **Three kinds of secrecy are only tested.** A clerk's results give away nothing of a colleague's beyond what's under Limits, nobody can work out a code from a visit's id, and codes and comments stay out of the server's log.
- **Races, lost replies, restarts and the language of refusals are only tested.** test/busy_month.py also checks the built server against exact fractions, with months of about 4,000 visits.

The proofs say nothing of a failed disk, of a call that panics, or of data that's already saved. Only working out an adjusted score is proved to finish and not to panic, unless Stet's big integers run out of stack. A query that's added later could show a colleague's visits, or search the index of codes, though none does today.

Nobody has yet scanned a QR code with a real phone or printed a slip. No Korean speaker has read the Korean screens, and they haven't been seen in a Korean font.

## Limits

- Clerks hand over the codes, so one who is signed out could use a code themselves, or withhold it. The share of each clerk's visits that were rated only shows the second. A customer who scans a code that their clerk has used is just thanked, and told that the visit has been rated.
- A ranked clerk who withholds all of one purpose's codes gets that purpose left out for everyone. No score is lowered for unrated visits.
- The mix is all visits that weren't removed, rated or not, so made-up visits can shift it, and change who is first. After 72 hours they can't be taken out of it, even by setting their clerk aside.
- A manager who serves customers is ranked like anyone else, and can remove their own open visits, set a rival aside or choose the threshold that suits them. Other managers can see that, though only the threshold's last change is kept, and a store's only manager has nobody to check them.
- A manager can still set themselves aside, or undo that, by demoting or disabling the other managers first. A set-aside doesn't say who made it, and one that's undone leaves no mark.
- A correction doesn't say who made it, so a manager's change to a rival's purpose looks like that clerk's own.
- Who did something is shown by their present name, and names needn't differ. So a manager who takes another's name can't be told from them, and nor can two clerks who share one.
- Clerks see their own place, and may infer what follows from it and from the left-out purposes. When their place changes, a colleague's score is about where theirs is, and with two ranked clerks they know whose. From the number of ranked clerks and the purposes that come back, they may also work out that a colleague was set aside, and for which month, but not why.
- People lists someone as invited even if their link can't be used, as when it has expired, the relay refused their mail, or they were disabled and then enabled. Invite them again.
- A final month's visits, ratings, set-asides and threshold are frozen, and its scores are still worked out from them. So a release that changed the arithmetic would change final standings too.
- Guesses at codes aren't limited. At 50,000 a second, with 400 slips open, a stranger would find one about every three weeks.
- If a month is made final while "Change the number" is open, that dialog opens unasked on the next provisional month. Nothing is saved.
- An address of tens of thousands of characters gets the server's own error, in English.
- A refusal that's already showing under a field keeps its language until the form is sent again.

## Putting it online

Stet's pages are experimental. Have clerks open the app at an address that customers' phones can reach, since their slips link to it.

For a hosting service, run `stet release --verify --target x86_64-linux-gnu` and then `stet deploy docker`, which adds a Dockerfile and out/backup. Ship everything in out/, and give it these settings. `stet doc DEPLOY BACKUPS` has the rest.
- HOST=0.0.0.0 serves other machines, and PORT is 8080 by default. HOSTS lists the names that people call it by, separated by commas, such as notes.example.com or a router's nas.lan or nas.fritz.box. The server refuses any other, apart from an address or a local name such as localhost.
- STET_BEHIND_PROXY=https says that a proxy in front of it handles TLS. With no proxy, as on a local network, set it to `none`. Passwords and cookies then travel unencrypted.
- DATA is the folder that it saves in, which has to be on a disk that lasts. After the first start, set DATA_THERE=1, so that it won't start empty if that disk is missing. Back it up with `out/backup --from FOLDER --to NEW_FOLDER`, and never with cp.
- ADMIN_EMAIL and ADMIN_PASSWORD add a manager. Use an address that's yours, since its mail can reset the password. If no manager can sign in, a new address adds another.
- SMTP is the mail relay's HOST:PORT, and SMTP_LOGIN is user:password@HOST if it needs a login. MAIL_FROM is the sender's address, and SITE_URL is where a mail's links lead.

## Changing it

Start with src/state.stet, which has the data, and src/state_rules.stet, which has the rules for changing it. src/access.stet says who may see what, and src/reports.stet adds up the standings with the arithmetic in share/. The screens are in site/src/, and AGENTS.md has the conventions.

To check a change, run `stet prove --thorough` and `stet test --thorough --scripts`. The tests need Node 22.15 or later, Chromium, Python 3.9 or later, and `stet` on the PATH. src/readme.tests follows the example above, step by step.

Every table is an extra/data_table, and the menus, dialogs, tooltips, avatars, icons and look are Stet's too. This toolchain has no part for charts or QR codes, so those are drawn here. Withdrawn invitations are listed in an alert, and not a toast or a dialog, since the list has to stay while they're typed in again. Month and Quarter are the look's segmented buttons, and not widgets/tabs, since they go to another address and have no panel of their own.
