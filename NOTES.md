# Notes

## Open questions
- **Should there be a limit on one manager's waiting invitations?** There's none, and they're all withdrawn in the change that disables or demotes their sender. That works for 50,000, but with 99,000 it needs more memory than a request may have, and is refused until some have been withdrawn singly. A manager with a script can send that many in two minutes, though they could also just disable the other managers.

## Rules that always hold
Who may see and do what:
- A **customer** doesn't sign in. Their code shows them that one visit, and lets them rate it.
- A **clerk** records their own visits, corrects their purposes, and sees their own visits, ratings and results. They never see a colleague's ratings or scores.
- A **manager** can do what a clerk can. They also see every visit and everyone's standings, correct or remove any open visit, set a clerk aside for a month, and invite, rename and disable people.
- Nobody joins without an invitation, or by one whose sender has since been disabled or demoted. An invitation is its latest sender's.
- Only the person who recorded a visit is shown its code.

Visits and ratings:
- A visit's purpose can't be changed after the customer rates it, even by a manager. Nor can a rated visit be removed.
- The purpose that's locked is the one that the customer saw as they rated.
- A visit is rated at most once, and a rating is never changed or removed.
- Nobody who is signed in can rate a visit.
- A rating counts for the clerk who recorded the visit.
- Nobody records a visit in someone else's name or for another time, or moves one to another clerk or time.
- A visit's code never changes, so nobody can cancel a slip that they've handed over by giving its visit a new one.
- A corrected visit still shows the purpose that it was first given.
- A removed visit stays on show, unchanged, to its clerk and the managers alone, with who removed it and when. It can't be rated, corrected, restored or removed again.
- A removed visit counts for nothing: it's in no score, mix, number of visits or share rated, and puts nobody in the standings.
- A visit closes 72 hours after it's recorded. After that nobody can rate, correct or remove it.

Standings:
- A clerk is ranked if they have at least 10 ratings in the month, unless a manager has set them aside.
- The store's mix is all of the month's visits that weren't removed, rated or not, including those of clerks who aren't ranked.
- A raw score is the plain average of all of a clerk's ratings in the month.
- An adjusted score combines the clerk's average for each compared purpose, weighted by the whole store's visits for that purpose. Every ranked clerk gets the same weights.
- A purpose is compared only if every ranked clerk has a rating for it. The standings, and each ranked clerk's results, name each purpose that was left out.
- A clerk who does at least as well as another on every compared purpose gets an adjusted score, and never a lower one, whatever their workloads.
- How far a workload moved a clerk is the difference between their averages weighted by their own visits, and by the store's, over the compared purposes. So a clerk who had the store's mix is never told that it moved them.

## Other rules that a user would notice
- The purposes are new phone, plan change, setup help, repair, billing dispute and cancellation. The list is fixed, since renaming one would change what rated visits were about.
- A rating is 1 to 5 stars, with an optional comment of up to 500 characters.
- Days and months are Korea's. A rating belongs to the month of its visit, so a month's scores can move for three days after it ends.
- Scores are rounded to hundredths, with halves going up. Clerks whose rounded scores are equal share a place, as in 1, 1, 3.
- A clerk's results split the gap between raw and adjusted in three: left-out purposes, visits that weren't rated, and their workload.
- Raw places are among the ranked clerks too, so that the two standings can be compared.
- If the ranked clerks have no purpose in common, they have raw scores and places, but no adjusted ones.
- An average of fewer than 3 ratings counts in full, but is marked as thin.
- Setting a clerk aside takes a reason, which that clerk sees. It lasts for one month, and can be done or undone for a past month too.
- Disabling a manager, or making them a clerk, at once withdraws all of their invitations that haven't been accepted. People shows whoever did it each one's name, address and role, until they leave that screen. Enabling or promoting the sender brings none back.
- An invitation from before senders were saved goes when any manager is next disabled or demoted. Until then it lasts its week, even if its sender had already gone.
- Someone who has only been invited as a manager isn't one yet, so disabling or demoting them withdraws nothing.
- Someone who has left stays in the standings of the months that they worked.
- A slip's link has the address that its clerk opened the app at.
- The log's search and filter know both waiting and expired visits as "No rating", and removed ones only as "Removed".
- A removed visit keeps its page and its row in its month's log, which give its remover's present name. It has no slip, isn't listed at the counter, and its code is answered as an unknown one. Visits that were removed before removals were kept are gone.
- A code's case, spaces and hyphens don't matter.
- The page is in Korean or English, by the browser's language or a link in the header. Mail is in both.
