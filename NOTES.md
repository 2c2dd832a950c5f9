# Notes

## Open questions
None.

## Rules that always hold
Who may see and do what:
- A **customer** doesn't sign in. Their code shows them that one visit, and lets them rate it.
- A **clerk** records their own visits, corrects their purposes, and sees their own visits, ratings and results. They never see a colleague's ratings, scores or reasons for being set aside, nor which months those were.
- A **manager** can do what a clerk can. They also see every visit and everyone's standings, correct or remove any open visit, set a clerk aside for a month, make a month final, change the threshold, and invite, rename and disable people.
- While the store has another manager, who has accepted their invitation and isn't disabled, nobody makes or undoes their own set-aside. Their screen offers neither, and says that another manager has to. A store's only manager can do both.
- Nobody joins without an invitation, or by one whose sender has since been disabled or demoted. An invitation is its latest sender's.
- A manager who has 100 unaccepted invitations, expired or not, gets no more. They lose none, and can still resend their own.
- Only the person who recorded a visit is shown its code.

Visits and ratings:
- A visit's purpose can't be changed after the customer rates it, even by a manager. Nor can a rated visit be removed.
- The purpose that's locked is the one that the customer saw as they rated.
- A visit is rated at most once, and a rating is never changed or removed.
- Nobody who is signed in can rate a visit.
- A rating counts for the clerk who recorded the visit.
- Nobody records a visit in someone else's name or for another time, or moves one to another clerk or time.
- A visit's code never changes, so nobody can cancel a slip that they've handed over by giving its visit a new one.
- Once a visit is recorded, no single tap changes its purpose. A change always asks first, naming the present purpose and the new one.
- A corrected visit still shows the purpose that it was first given.
- A removed visit stays on show, unchanged, to its clerk and the managers alone, with who removed it and when. It can't be rated, corrected, restored or removed again.
- A removed visit counts for nothing: it's in no score, mix, number of visits or share rated, and puts nobody in the standings.
- A visit closes 72 hours after it's recorded. After that nobody can rate, correct or remove it.

Standings:
- A quarter is worked out from its three months' visits pooled, and never from their scores.
- The store has one **threshold** (the number of ratings that it takes to be ranked), a whole number from 5 to 100, which is 10 until it's changed. Only a manager changes it, and it says who last did, and when.
- A clerk is ranked for a month if they have at least that many ratings in it, unless a manager has set them aside. For a quarter it takes three times as many counted ratings.
- Every provisional month and quarter follows the threshold at once.
- All of a month's or quarter's clerks are held to the same number, which its standings and results always give.
- Setting aside is by the month. In a quarter, a clerk's set-aside month is counted in none of their own figures, and their other months are.
- Everyone who has a visit that wasn't removed is listed, ranked or not. The standings and that clerk's results name each of their set-aside months, with its reason.
- The store's mix is all of the month's or quarter's visits that weren't removed, rated or not, including those of clerks who aren't ranked and of months that were set aside.
- A raw score is the plain average of all of a clerk's counted ratings.
- An adjusted score combines the clerk's average for each compared purpose, weighted by the whole store's visits for that purpose. Every ranked clerk gets the same weights.
- A purpose is compared only if every ranked clerk has a counted rating for it. The standings, and each ranked clerk's results, name each purpose that was left out.
- A clerk who does at least as well as another on every compared purpose gets an adjusted score, and never a lower one, whatever their workloads.
- How far a workload moved a clerk is the difference between their averages weighted by their own visits, and by the store's, over the compared purposes. So a clerk who had the store's mix is never told that it moved them.

Final months:
- A final month's or quarter's figures, places, left-out purposes, set-asides and ratings needed never change, and it never stops being final. Nor does who made a month final change, or when.
- Only a manager makes a month final, from 00:00 on the 4th of the next month, and only if its scores, places, set-asides and ratings needed are those that they were asked to confirm.
- A final month keeps the threshold that it had as it was made final. A quarter keeps the one in force as its last remaining month is made final, which may differ from those that its other months kept. Those that were final before there was a threshold take 10 and 30.
- A quarter is final exactly when its three months are.
- A quarter only becomes final by a confirmation that named it and the ratings that it takes. Only its last remaining month's question does so.
- Standings and results always say "Final" or "Provisional". A final month says who made it so and when, and a provisional quarter names its months that aren't final.

## Other rules that a user would notice
- The purposes are new phone, plan change, setup help, repair, billing dispute and cancellation. The list is fixed, since renaming one would change what rated visits were about.
- Pressing the purpose that a visit already has asks nothing. Accepting a change is refused if the visit no longer has the purpose that the question named.
- A rating is 1 to 5 stars, with an optional comment of up to 500 characters.
- Days, months and quarters are Korea's, and quarters begin in January, April, July and October. A rating belongs to the month of its visit, so a month's scores can move for three days after it ends.
- Scores are rounded to hundredths, with halves going up. Clerks whose rounded scores are equal share a place, as in 1, 1, 3.
- Clerks who tie on raw score are listed by adjusted place and then by name, both under "Who moves" and in the mixes.
- A clerk's results split the gap between raw and adjusted in three: left-out purposes, visits that weren't rated, and their workload.
- Raw places are among the ranked clerks too, so that the two standings can be compared.
- If the ranked clerks have no purpose in common, they have raw scores and places, but no adjusted ones.
- An average of fewer than 3 ratings counts in full, but is marked as thin.
- Setting a clerk aside takes a reason, which that clerk sees. It lasts for one month, and can be done or undone for a past month too, until that's final. A quarter's screens don't offer it.
- A set-aside stays when the managers change, even one that a manager made for themselves.
- Someone who was set aside, and has no visit in the month or quarter, isn't in its standings. Their own results still give the reason.
- A provisional quarter follows the threshold even if some of its months are final. A final month's or quarter's standings don't offer to change it, and "How it works" gives the store's present one.
- A change to the threshold is refused if there's been another since that manager began, even one that was undone. Saving the number that's already set changes nothing, and the server accepts it however old the screen is.
- Who last changed the threshold is shown to managers alone, by their present name.
- Switching from a quarter to months shows its last month, or the present one if that's earlier.
- A confirmation to make a month final is refused after any change to that month's set-asides, even to a reason or for a clerk who has no visits, after a change to the threshold, even one that moves no score, and if the month has since become its quarter's last remaining one. It isn't refused after a renaming, or a change that has been undone.
- Making a final month final again is accepted and does nothing, unless it confirms other figures than those that became final. What its question said of the quarter doesn't matter.
- If the server's clock is set back into a final month, or its last visits' 72 hours, those visits stay closed, and none can be recorded in that month.
- Final standings show people's present names, including that of the manager who made them final.
- Disabling a manager, or making them a clerk, at once withdraws all of their invitations that haven't been accepted. People shows whoever did it each one's name, address and role, until they leave that screen. Enabling or promoting the sender brings none back.
- An invitation from before senders were saved goes when any manager is next disabled or demoted. Until then it lasts its week, even if its sender had already gone. It counts toward nobody's 100 until it's resent.
- Someone who has only been invited as a manager isn't one yet, so disabling or demoting them withdraws nothing.
- Someone who has left stays in the standings of the months that they worked.
- A slip's link has the address that its clerk opened the app at.
- The log's search and filter know both waiting and expired visits as "No rating", and removed ones only as "Removed".
- Switching language keeps the log's filters, and so its visits. A search stays as it was typed, and goes by the words of the language that's showing.
- A removed visit keeps its page and its row in its month's log, which give its remover's present name. It has no slip, isn't listed at the counter, and its code is answered as an unknown one. Visits that were removed before removals were kept are gone.
- A code's case, spaces and hyphens don't matter.
- The page is in Korean or English, by the browser's language or a link in the header, and so is every refusal that the screens can lead to. Mail is in both.
