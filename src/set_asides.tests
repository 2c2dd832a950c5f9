import test_tabs { css }
import server/scenarios
import ./account { signed_in }
import ./main { play }
import ./people { invited }
import ./standings { SetAside, adjusted_scores, uneven_month }

with scenarios

const march = YearMonth { year: 2027, month: 3 }

test "setting a clerk aside brings back a purpose that they lacked, until it's undone"
    with test_tabs {
  play(() => {
    ann = uneven_month().0
    office = signed_in("manager").open_tab("/standings")
    office.click("Ann")
    office.type("A reason, which they'll see", "In training")
    office.click("Set aside")

    // Ann's visits are still in the mix, so Bo has (15 × 5 + 10 × 3 + 3 × 1) / 28.
    expect adjusted_scores() == [("Bo", 386)]
    expect ann.open_tab("/results").is_visible("Set aside for this month: In training")
    office.click("Standings")
    expect office.texts(css(".unranked small"))[0] == "Set aside: In training"
    expect office.texts(css(".left-out li")) == [
      "Plan change Nobody came in for this.",
      "Setup help Nobody came in for this.",
      "Repair No ratings for Bo.",
    ]

    office.click("Ann")
    office.click("Stop setting aside")
    expect adjusted_scores() == [("Ann", 350), ("Bo", 420)]
  })
}

test "only a manager sets a clerk aside, and only for the month that they name" {
  play(() => {
    ((ann, id), manager) = (invited("ann"), signed_in("manager"))
    february = YearMonth { year: 2027, month: 2 }
    expect ann.send(Server.set_asides.add(id, march, "A bad month")) fails e
      and e.kind is :forbidden
    expect manager.send(Server.set_asides.add("nobody", march, "Ill")) fails e
      and e.kind is :not_found
    manager.send(Server.set_asides.add(id, february, "Ill"))
    expect ann.send(Server.set_asides.undo(id, february, Seen.of("Ill"))) fails e
      and e.kind is :forbidden
    expect ann.send(Server.standings.mine(:month(february))).clerk.set_asides
      == [SetAside { month: february, reason: "Ill" }]
    expect ann.send(Server.standings.mine(:month(march))).clerk.set_asides.is_empty()
  })
}

test "the form sets a clerk aside for the month that's on the screen" with test_tabs {
  play(() => {
    ann_id = invited("ann").1
    office = signed_in("manager").open_tab("/standings/{ann_id}")
    office.click("Previous month")
    office.type("A reason, which they'll see", "Ill")
    office.click("Set aside")
    expect office.is_visible("February 2027") and office.is_visible("Set aside for this month: Ill")
    office.click("Next month")
    expect office.is_visible("Not ranked. That takes 10 more ratings in this month.")
  })
}

test "a manager whose screen is behind can't replace or undo another's reason" {
  play(() => {
    (id, first, second) = (invited("ann").1, signed_in("manager"), invited("bo", :manager).0)
    first.send(Server.set_asides.add(id, march, "Ill"))
    expect second.send(Server.set_asides.add(id, march, "In training")) fails e
      and e.message == "This clerk has already been set aside."
    expect second.send(Server.set_asides.undo(id, march, Seen.of("In training"))) fails e
      and e.code == "changed_elsewhere"
  })
}
