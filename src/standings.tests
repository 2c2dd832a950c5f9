import calls { Edit }
import test_tabs { css }
import server/scenarios { anonymous, becomes_true, kill, start, wait }
import ../share/purposes { Purpose }
import ./main { play }
import ./people
import ./scenes {
  giving, hired, invited, opening_month, report_for, serve, signed_in, summary, table_rows,
  uneven_month, uneven_standings, work,
}
import ./visits

with scenarios

test "the mix has every visit, and only ranked clerks decide what's compared" {
  play(() => {
    _ = uneven_month()
    kill()
    start([])
    yardstick = report_for().yardstick
    expect yardstick.mix.tallies.map(tally => tally.visits) == [15, 0, 0, 2, 10, 3]
    expect yardstick.compared == [:new_phone, :billing_dispute] and yardstick.ranked_count == 2
    expect summary() == uneven_standings
  })
}

test "a clerk's tenth rating ranks them, and drops the purposes that they lack" {
  play(() => {
    (_, _, cy) = uneven_month()
    work(cy, :repair, "444444")
    expect summary() == ["Ann 10/13 400 #1 350 #2", "Bo 12/13 317 #2 420 #1", "Cy 9/10"]
    work(cy, :repair, "4")
    expect summary()
      == ["Ann 10/13 400 #1 450 #2", "Bo 12/13 317 #3 500 #1", "Cy 10/11 390 #2 300 #3"]
  })
}

test "a month ends at midnight in Korea, and a late rating goes with its visit" {
  play(() => {
    _ = hired("ann")
    wait(24h * 30 + 5h + 55m)  // It's now 23:55 on March 31.
    ann = signed_in("ann")
    (_, shown) = serve(ann, :repair)
    wait(10m)
    anonymous().send(giving(shown, 2))
    work(ann, :new_phone, "5")
    expect report_for().clerks[0].workload.raw_score() == 500
    expect report_for(:month(opening_month)).clerks[0].workload.raw_score() == 200
    expect report_for(:month(YearMonth { year: 9999, month: 12 })).clerks.is_empty()
  })
}

test "a clerk who has left stays in the standings, and namesakes aren't merged" {
  play(() => {
    ((ann, ann_id), (bo, bo_id), manager) = (invited("Ann"), invited("Bo"), signed_in("manager"))
    work(ann, :repair, "5555555555")
    work(bo, :repair, "2222222222")
    _ = manager.send(Server.people.set_disabled(ann_id, true))
    _ = manager.send(Server.people.rename(bo_id, Edit.of("Bo", "Ann")))
    expect summary().sorted() == ["Ann 10/10 200 #2 200 #2", "Ann 10/10 500 #1 500 #1"]
    expect bo.send(Server.standings.mine(none)).clerk.standing?.raw.score == 200
  })
}

test "a manager who is made a clerk stops seeing colleagues' ratings at once" {
  play(() => {
    (bo, bo_id) = invited("bo", :manager)
    work(hired("ann"), :repair, "4")
    expect bo.send(Server.visits.log(none)).visits[0].stars == 4
    _ = signed_in("manager").send(Server.people.set_role(bo_id, :clerk))
    expect bo.send(Server.visits.log(none)).visits.is_empty()
    expect bo.send(Server.standings.everyone(none)) fails e and e.kind is :forbidden
  })
}

test "only a manager gets the standings" {
  play(() => {
    asking = Server.standings.everyone(none)
    expect hired("ann").send(asking) fails e
      and e.message == "Only a manager can see the standings."
    expect anonymous().send(asking) fails e and e.kind is :signed_out
  })
}

test "a clerk can't ask for a colleague's results" {
  play(() => {
    (ann, (_, bo_id)) = (hired("ann"), invited("bo"))
    expect ann.send(Server.standings.of_clerk(bo_id, none)) fails e and e.kind is :forbidden
    expect signed_in("manager").send(Server.standings.of_clerk("nobody", none)) fails e
      and e.kind is :not_found
  })
}

// ## Through the page

test "the manager sees raw and adjusted standings together, and what was left out" with test_tabs {
  play(() => {
    _ = uneven_month()
    tab = signed_in("manager").open_tab("/")
    expect table_rows(tab, ".standings") == [
      "Bo | 2nd | 3.17 | +1.03 | 4.20 | 1st | 12 | 92%",
      "Ann | 1st | 4.00 | −0.50 | 3.50 | 2nd | 10 | 77%",
    ]
    expect tab.is_visible(
      "Compared on 2 of 6 purposes, covering 83% of the store's visits. Left out:"
    )
    expect tab.texts(css(".left-out li")) == [
      "Plan change Nobody came in for this.",
      "Setup help Nobody came in for this.",
      "Repair No ratings for Ann and Bo.",
      "Cancellation No ratings for Ann.",
    ]
    expect tab.texts(css(".unranked small")) == ["Has 3 of the 10 ratings needed"]
    expect tab.is_visible("Raw score 3.67")
  })
}

test "standings and results say how many ratings it takes, even when everyone is ranked"
    with test_tabs {
  play(() => {
    ((ann, id), manager) = (invited("Ann"), signed_in("manager"))
    work(ann, :repair, "4".repeat(30))
    for (user, path) in [
      (manager, Text("/standings")),
      (manager, "/standings/{id}"),
      (ann, "/results"),
    ] {
      tab = user.open_tab(path)
      expect tab.is_visible("It takes 10 ratings to be ranked.")
      tab.click("Quarter")
      expect tab.is_visible("It takes 30 ratings to be ranked.")
      tab.close()
    }
  })
}

test "a clerk with only one-star ratings is ranked like any other" with test_tabs {
  play(() => {
    (c, d) = (hired("C"), hired("D"))
    work(c, :billing_dispute, "1111111111")
    work(d, :billing_dispute, "5555555555")
    expect table_rows(signed_in("manager").open_tab("/standings"), ".standings") == [
      "D | 1st | 5.00 | 0.00 | 5.00 | 1st | 10 | 100%",
      "C | 2nd | 1.00 | 0.00 | 1.00 | 2nd | 10 | 100%",
    ]
    for (clerk, score, place) in [(c, "1.00", "2nd of 2"), (d, "5.00", "1st of 2")] {
      figures = clerk.open_tab("/results").texts(css(".stats dd"))
      expect figures[..2] == [score, place] and figures[figures.size - 2..] == [score, place]
    }
  })
}

test "the manager's drawings and averages agree with the standings" with test_tabs {
  play(() => {
    _ = uneven_month()
    tab = signed_in("manager").open_tab("/standings")
    expect tab.texts(css(".raw-order li")) == ["1 Ann 4.00", "2 Bo 3.17"]
    expect tab.texts(css(".adjusted-order li")) == ["1 Bo 4.20", "2 Ann 3.50"]
    expect tab.attribute(css("path.rise"), "d") == "M0 3C1 3 1 1 2 1"
    expect tab.attribute(css("path.fall"), "d") == "M0 1C1 1 1 3 2 3"
    expect tab.texts(css(".mixes dt, .mix-bar > div")).join(" ")
      == "Ann 80% 20% Bo 25% 58% 17% Store's mix 60% 40%"
    expect table_rows(tab, ".averages") == [
      "Ann | 4.50 (8) | – | – | – | 2.00* (2) | –",
      "Bo | 5.00 (3) | – | – | – | 3.00 (7) | 1.00* (2)",
    ]
    expect tab.texts(css(".averages th"))[5..] == ["Billing dispute", "Cancellation (left out)"]
  })
}

test "clerks who tie on raw score are in one order in both drawings" with test_tabs {
  play(() => {
    (ann, bo) = (hired("Ann"), hired("Bo"))
    work(ann, :new_phone, "55555555")
    work(ann, :billing_dispute, "11")
    work(bo, :new_phone, "55")
    work(bo, :billing_dispute, "44444444")
    tab = signed_in("manager").open_tab("/standings")
    expect tab.texts(css(".raw-order li")) == ["1 Bo 4.20", "1 Ann 4.20"]
    expect tab.texts(css(".mixes dt")) == ["Bo", "Ann", "Store's mix"]
  })
}

test "the screen follows along, from no purpose in common to all of them" with test_tabs {
  play(() => {
    (ann, bo) = (hired("Ann"), hired("Bo"))
    work(ann, :new_phone, "5555555555")
    work(bo, :repair, "3333333333")
    tab = signed_in("manager").open_tab("/standings")
    expect tab.has_text(css(".left-out"), "no rated purpose in common")
    expect tab.count(css(".left-out li")) == 6
    expect table_rows(tab, ".standings")[0] == "Ann | 1st | 5.00 | – | – | – | 10 | 100%"

    for purpose in Purpose.all {
      work(ann, purpose, "4")
      work(bo, purpose, "4")
    }

    expect becomes_true(5s, () => tab.has_text(css(".left-out"), "none was left out"))
    expect tab.count(css(".left-out li")) == 0
  })
}

test "the manager goes back to an empty month, and forward as far as this one" with test_tabs {
  play(() => {
    work(hired("Ann"), :repair, "4")
    tab = signed_in("manager").open_tab("/standings")
    tab.click("Previous month")
    expect tab.is_visible("February 2027") and not tab.is_visible("Not ranked")
    expect tab.is_visible("Nobody is ranked for this month. It takes 10 ratings to be ranked.")
    tab.click("Next month")
    expect tab.is_visible("Raw score 4.00") and tab.is_disabled("Next month")
  })
}

test "a clerk sees how far a hard workload moved them, and no colleague's name" with test_tabs {
  play(() => {
    tab = uneven_month().1.open_tab("/results")
    expect tab.is_visible("13 visits, 12 rated")

    // With his own visits for weights, Bo would have (3 × 5 + 8 × 3) / 11 = 3.55.
    expect tab.is_visible(
      "On the compared purposes, this workload held the score down by 0.65 stars."
    )
    expect tab.texts(css(".stats dd"))
      == ["3.17", "2nd of 2", "+1.03", "Up 1 place", "4.20", "1st of 2"]
    expect tab.texts(css(".steps b")) == ["3.17", "+0.43", "−0.05", "+0.65", "4.20"]
    expect tab.texts(css(".raw .mix-bar > div")) == ["25%", "58%", "17%"]
    expect tab.texts(css(".adjusted .mix-bar > div")) == ["60%", "40%"]
    expect tab.attribute(css(".raw .for-billing_dispute"), "style") == "flex-grow: 7;"
    expect table_rows(tab, ".by-purpose") == [
      "New phone | 3 | 5.00 (3) | 25% | 60%",
      "Plan change | 0 | – | 0% | Left out",
      "Setup help | 0 | – | 0% | Left out",
      "Repair | 0 | – | 0% | Left out",
      "Billing dispute | 8 | 3.00 (7) | 58% | 40%",
      "Cancellation | 2 | 1.00* (2) | 17% | Left out",
    ]
    expect tab.texts(css(".left-out strong"))
      == ["Plan change", "Setup help", "Repair", "Cancellation"]
    expect not tab.has_text(css("body"), "Ann") and not tab.is_visible("Standings")
    tab.visit("/standings")
    expect tab.is_visible("Only a manager can see the standings.") and tab.count(css(".brand")) == 1
  })
}

test "a clerk looks back at last month, and is told why each purpose was left out" with test_tabs {
  play(() => {
    _ = uneven_month()
    wait(24h * 31)
    tab = signed_in("Bo").open_tab("/results")
    expect tab.is_visible("0 visits, 0 rated")
    tab.click("Previous month")
    expect tab.is_visible("13 visits, 12 rated")
    expect tab.texts(css(".left-out li")) == [
      "Plan change Nobody came in for this.",
      "Setup help Nobody came in for this.",
      "Repair Not every ranked clerk has a rating for it.",
      "Cancellation Not every ranked clerk has a rating for it.",
    ]
  })
}

test "a clerk with no adjusted score is still shown every purpose as left out" with test_tabs {
  play(() => {
    ann = hired("Ann")
    work(ann, :new_phone, "5555555555")
    work(hired("Bo"), :repair, "3333333333")
    tab = ann.open_tab("/results")
    expect tab.texts(css(".stats dd")) == ["5.00", "1st of 2"]
    expect tab.texts(css(".left-out strong"))
      == ["New phone", "Plan change", "Setup help", "Repair", "Billing dispute", "Cancellation"]
  })
}

test "the manager opens the results of a clerk whose workload was easy" with test_tabs {
  play(() => {
    _ = uneven_month()
    wait(24h * 31)
    tab = signed_in("manager").open_tab("/standings?month=2027-03")
    tab.click("Ann")

    // With her own visits for weights, Ann would have (10 × 4.5 + 2 × 2) / 12 = 4.08.
    expect tab.is_visible("On the compared purposes, this workload lifted the score by 0.58 stars.")
    expect tab.texts(css(".stats dd"))
      == ["4.00", "1st of 2", "−0.50", "Down 1 place", "3.50", "2nd of 2"]
  })
}

const no_difference = "On the compared purposes, this workload made no difference."

test "a clerk who had the store's mix isn't told that a left-out purpose was their workload"
    with test_tabs {
  play(() => {
    (ann, bo) = (hired("Ann"), hired("Bo"))
    for clerk in [ann, bo] { work(clerk, :new_phone, "5555555555") }
    work(ann, :billing_dispute, "11")
    work(bo, :billing_dispute, "--")
    tab = ann.open_tab("/results")
    expect tab.texts(css(".verdict")) == [no_difference]
    expect tab.texts(css(".steps b")) == ["4.33", "+0.67", "0.00", "0.00", "5.00"]
  })
}

test "a store's only clerk isn't told that customers who didn't rate were their workload"
    with test_tabs {
  play(() => {
    ann = hired("Ann")
    work(ann, :new_phone, "55555555")
    work(ann, :billing_dispute, "11------")
    tab = ann.open_tab("/results")
    expect tab.texts(css(".verdict")) == [no_difference]
    expect tab.texts(css(".steps b")) == ["4.20", "0.00", "−1.20", "0.00", "3.00"]
  })
}

test "a clerk is told how many more ratings they need, until they're ranked" with test_tabs {
  play(() => {
    ann = hired("Ann")
    tab = ann.open_tab("/results")
    expect tab.is_visible("Not ranked. That takes 10 more ratings in this month.")
    work(ann, :repair, "444444445-")
    expect becomes_true(
      5s,
      () => tab.is_visible("Not ranked. That takes 1 more rating in this month."),
    )
    expect tab.texts(css(".stats dd")) == ["4.11"]
    work(ann, :repair, "4")
    expect becomes_true(5s, () => tab.is_visible(no_difference))
  })
}

test "how it works explains quarters and final months" with test_tabs {
  play(() => {
    tab = hired("Ann").open_tab("/how-it-works")
    expect tab.is_visible("Each quarter") and tab.is_visible("It takes 30 ratings to be ranked.")
    expect tab.is_visible("A quarter is final once all three of its months are.")
  })
}

test "in the made-up store, moving the disputes moves only the raw scores" with test_tabs {
  play(() => {
    tab = hired("Ann").open_tab("/counter")
    tab.click("How it works")
    expect tab.texts(css(".raw-order li")) == ["1 Minjun 4.10", "2 Seoyeon 3.36"]
    expect tab.texts(css(".adjusted-order li")) == ["1 Seoyeon 3.90", "2 Minjun 3.50"]
    tab.type(css("input[type=range]"), "10")
    expect tab.texts(css(".raw-order li")) == ["1 Seoyeon 4.62", "2 Minjun 2.70"]
    expect tab.texts(css(".adjusted-order li")) == ["1 Seoyeon 3.90", "2 Minjun 3.50"]
  })
}
