# Same Customers

A phone shop's service ratings, recalculated as though every clerk had served the same customers. It's a web app, in Korean and English, written in Stet.

- A **clerk** taps the purpose of each visit, and gets a QR code to show or print. They see their own ratings, and how far their workload moved their score.
- The **customer** scans the code, or types it at /rate, and gives 1 to 5 stars. That locks the visit's purpose.
- The **manager** sees each month's raw and adjusted standings together, and each purpose that was left out. Managers also invite people, and can demote or disable each other.

NOTES.md has the rules, and the questions that are still open.

## Starting it

    stet build
    ADMIN_EMAIL=you@example.com ADMIN_PASSWORD='a long password' SMTP=log tmp/main

Open http://127.0.0.1:8080, sign in as that manager, and invite clerks under People. `SMTP=log` prints their invitations. To play the customer, use a private window, since nobody who is signed in can rate. Standings appear once a clerk has 10 ratings, and until then "How it works" has a made-up store to try.

To check a change, run `stet prove --thorough` and `stet test --thorough --scripts`. The tests need Node 22.15 or later, Chromium and Python 3.

Start reading at src/state.stet, which has the data and its rules, and src/access.stet, which says who may see what. The arithmetic is in share/, and the screens are in site/src/.

## What's proved

For every mutation, including any that's added later:
- A rated visit is never changed or removed, and nor is its rating.
- Nobody who is signed in can rate. A rating is for its visit's clerk, and comes within 72 hours.
- A visit keeps the clerk who recorded it, its time and its first purpose.
- Only its clerk or a manager changes a visit, and only within 72 hours. Only a manager removes one, or sets a clerk aside.

For the functions that decide:
- Given the ranked clerks, a purpose is compared exactly when they all have a rating for it, and every other purpose is listed as left out.
- Given a clerk's totals and the store's mix, the adjusted score is the clerk's averages weighted by that mix. The averages are rounded to billionths, and the score to hundredths.
- Under one mix, a clerk who does at least as well as another on every compared purpose never gets a lower adjusted score.
- Only two functions can read a saved rating. One gives a clerk none but their own, and the other gives a clerk no row of results but their own.

## What's only tested

- Sorting visits into months, adding them up, choosing who is ranked, raw scores and places. test/busy_month.py compares the standings for 4,000 visits with exact fractions.
- That the locked purpose is the one that the customer saw, that a code only goes to its clerk, and that a clerk's replies give away nothing of a colleague's stars or comments beyond the clerk's own place.
- Accounts, races, lost replies and restarts, and everything on the screens, including that they name the purposes that were left out.

Three things haven't been tried: scanning a QR code with a real phone, printing a slip, and having a Korean speaker read the Korean screens, which also haven't been seen in a Korean font.

## Stet's parts

Every table is an extra/data_table, and the menus, dialogs, tooltips, avatars, icons and look are Stet's too. This toolchain has no part for charts or QR codes, so those are drawn here.

## Putting it online
Stet's pages are experimental.

For a hosting service, run `stet release --verify --target x86_64-linux-gnu` and then `stet deploy docker`, which adds a Dockerfile and out/backup. Ship everything in out/, and give it these settings. `stet doc DEPLOY BACKUPS` has the rest.
- HOST=0.0.0.0 serves other machines, and PORT is 8080 by default. HOSTS lists the names that people call it by, separated by commas, such as notes.example.com or a router's nas.lan or nas.fritz.box. The server refuses any other, apart from an address or a local name such as localhost.
- STET_BEHIND_PROXY=https says that a proxy in front of it handles TLS. With no proxy, as on a local network, set it to `none`. Passwords and cookies then travel unencrypted.
- DATA is the folder that it saves in, which has to be on a disk that lasts. After the first start, set DATA_THERE=1, so that it won't start empty if that disk is missing. Back it up with `out/backup --from FOLDER --to NEW_FOLDER`, and never with cp.
- ADMIN_EMAIL and ADMIN_PASSWORD add a manager. Use an address that's yours, since its mail can reset the password. If no manager can sign in, a new address adds another.
- SMTP is the mail relay's HOST:PORT, and SMTP_LOGIN is user:password@HOST if it needs a login. MAIL_FROM is the sender's address, and SITE_URL is where a mail's links lead.
