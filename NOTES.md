# Notes

## Open questions
None.

## Rules that always hold
Who may see and do what:
- A **customer** doesn't sign in. Their code shows them that one visit, and lets them rate it. Nobody who is signed in can rate.
- A **clerk** records their own visits, corrects their purposes, and sees their own visits, ratings and results. They never see a colleague's ratings, scores or reasons for being set aside, nor which months those were.
- A **manager** can do what a clerk can. Only managers see every visit and everyone's standings, correct or remove any open visit, set a clerk aside for a month, make a month final, change the threshold, and invite, rename and disable people.
- While the store has another manager, who has accepted their invitation and isn't disabled, nobody makes or undoes their own set-aside. Their screen offers neither, and says that another manager has to. A store's only manager can do both.
- Nobody joins without an invitation, or by one whose latest sender has since been disabled or demoted.
- A manager who has 100 unaccepted invitations, expired or not, gets no more. They lose none, and can still resend their own.

Visits and ratings:
- A visit belongs to whoever recorded it, at the time that they did, and its rating counts for them. Only they are shown its code, which never changes.
- A visit is **open** until it's rated or removed, or for 72 hours. Only an open visit can be rated, corrected or removed, even by a manager.
- A rating is never changed or removed, and it locks the purpose that the customer saw as they rated.
- A change of purpose always asks first, naming the present purpose and the new one. The visit still shows the purpose that it was first given.
- A removed visit stays on show, unchanged, to its clerk and the managers alone, with who removed it and when, and is never restored. It's in no score, mix, number of visits or share rated, and puts nobody in the standings.

Standings:
- The store has one **threshold**, a whole number from 5 to 100, which is 10 until it's changed, and says who last changed it and when. Every provisional month and quarter follows it at once.
- A clerk is ranked for a month if they have at least that many ratings in it, and aren't set aside. A quarter takes three times as many counted ratings. All of a period's clerks are held to the same number, which its standings and results always give.
- A quarter is worked out from its three months' visits pooled, and never from their scores. A month that a clerk was set aside for is in none of their own figures for it.
- Everyone who has a visit that wasn't removed is listed, ranked or not, even if they've left. The standings and that clerk's results name each of their set-aside months, with its reason.
- The store's **mix** is all of the period's visits that weren't removed, rated or not, including those of clerks who aren't ranked and of months that were set aside.
- A raw score is the plain average of a clerk's counted ratings. An adjusted score weights their average for each compared purpose by the store's mix, so every ranked clerk gets the same weights.
- A purpose is compared only if every ranked clerk has a counted rating for it. The standings, and each ranked clerk's results, name each purpose that was left out.
- A clerk who does at least as well as another on every compared purpose gets an adjusted score, and never a lower one, whatever their workloads.
- How far a workload moved a clerk is the difference between their averages weighted by their own visits, and by the store's, over the compared purposes. So a clerk who had the store's mix is never told that it moved them.

Final months and quarters:
- A month can be made final from 00:00 on the 4th of the next, and only with the scores, places, set-asides and ratings needed that its manager was asked to confirm.
- A quarter is final exactly when its three months are. Only its last remaining month's question names it and the ratings that it takes, and it never becomes final without that confirmation.
- What's final stays final, and its figures, places, left-out purposes, set-asides and ratings needed never change. Each month or quarter keeps the threshold that was in force as it became final, so a quarter's may differ from its months'. Those that were final before there was a threshold take 10 and 30.
- Standings and results always say "Final" or "Provisional". A final month says who made it so and when, which never changes, and a provisional quarter names its months that aren't final.

## Other rules that a user would notice
Visits:
- The purposes are a fixed list: new phone, plan change, setup help, repair, billing dispute and cancellation.
- A rating may have a comment of up to 500 characters. A name takes up to 100, and a reason for setting aside up to 200, and neither can be blank.
- A code's case, spaces and hyphens don't matter.
- Pressing the purpose that a visit already has asks nothing. Accepting a change is refused if the visit no longer has the purpose that the question named.
- A removed visit keeps its page and its row in the log, but has no slip. Those that were removed before removals were kept are gone.
- The log's search and filter know both waiting and expired visits as "No rating", and removed ones only as "Removed".

Standings:
- Days, months and quarters are Korea's, and quarters begin in January, April, July and October. A rating belongs to the month of its visit, so a month's scores can move for three days after it ends.
- Scores are rounded to hundredths, with halves going up. Raw and adjusted places are both among the ranked clerks, and equal rounded scores share a place, as in 1, 1, 3.
- Clerks who tie on raw score are listed by adjusted place and then by name, both under "Who moves" and in the mixes.
- If the ranked clerks have no purpose in common, they have raw scores and places, but no adjusted ones.
- An average of fewer than 3 ratings counts in full, but is marked as thin.
- A clerk's results split the gap between raw and adjusted in three: left-out purposes, visits that weren't rated, and their workload.
- Setting aside takes a reason. It can be done or undone for any provisional month, from that month's screens and not a quarter's, and it stays when the managers change, even if a manager made it for themselves.
- Someone who was set aside, and has no visit in the period, isn't in its standings. Their own results still give the reason.
- Switching from a quarter to months shows its last month, or the present one if that's earlier. An address that gives both a month and a quarter shows the quarter, and one whose period doesn't exist shows the present month.

The threshold, and making a month final:
- A provisional quarter follows the threshold even if some of its months are final. Final standings don't offer to change it, "How it works" gives the store's present one, and only managers are shown who last changed it.
- A change to the threshold is refused if there's been another since that manager began, even one that was undone, unless it's to the number that's already set.
- A confirmation is refused after any change to the threshold or to that month's set-asides, even one that moves no score, and if the month has since become its quarter's last remaining one. It isn't refused after a renaming, or a change that has been undone.
- Confirming a final month again is accepted and does nothing, unless it confirms other figures than those that became final. What its question said of the quarter doesn't matter.
- If the server's clock is set back, a final month's visits stay closed, and none can be recorded in it.

People and languages:
- Everyone is shown by their present name, even in final standings.
- Disabling a manager, or making them a clerk, at once withdraws their unaccepted invitations, and enabling or promoting them brings none back. People shows whoever did it each one's name, address and role, until they leave that screen. Someone who has only been invited as a manager isn't one yet, so for them it withdraws nothing.
- An invitation from before senders were saved goes when any manager is next disabled or demoted. Until then it lasts its week, even if its sender had already gone, and it counts toward nobody's 100 unless it's resent.
- The page is in Korean or English, by the browser's language or a link in the header, and so is every refusal that the screens can lead to. Mail is in both.
- Switching language keeps the log's filters, and so its visits. A search stays as it was typed, and goes by the words of the language that's showing.
