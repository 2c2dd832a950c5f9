import tasks
import test_tabs { css }
import server/scenarios { becomes_true }
import ./main { play }
import ./people
import ./scenes {
  first_quarter, id_of, invited, march, opening_month, setting_aside, signed_in, summary, undoing,
  uneven_month, uneven_standings, wait_until, work,
}
import ./standings { SetAside }

with scenarios

test "setting a clerk aside brings back a purpose that they lacked, until it's undone"
    with test_tabs {
  play(() => {
    ann = uneven_month().0
    office = signed_in("manager").open_tab("/standings")
    office.click("Ann")
    office.type("A reason, which they'll see", "In training")
    office.click("Set aside")

    // Ann's visits are still in the mix, so Bo has (15 × 5 + 10 × 3 + 3 × 1) / 28.
    expect summary() == ["Ann 10/13", "Bo 12/13 317 #1 386 #1", "Cy 3/4"]
    expect ann.open_tab("/results").is_visible("Set aside for this month: In training")
    office.click("Standings")
    expect office.texts(css(".unranked small"))[0] == "Set aside: In training"
    expect office.texts(css(".left-out li")) == [
      "Plan change Nobody came in for this.",
      "Setup help Nobody came in for this.",
      "Repair No ratings for Bo.",
    ]

    office.click("Ann")
    office.click("Stop setting aside")
    expect summary() == uneven_standings
  })
}

test "only a manager sets a clerk aside, and only for the month that they name" {
  play(() => {
    ((ann, id), manager) = (invited("ann"), signed_in("manager"))
    last_month = YearMonth { ..opening_month, month: 2 }
    expect ann.send(setting_aside(id, opening_month, "A bad month")) fails e
      and e.kind is :forbidden
    expect manager.send(setting_aside("nobody", opening_month)) fails e and e.kind is :not_found
    manager.send(setting_aside(id, last_month))
    expect ann.send(undoing(id, last_month)) fails e and e.kind is :forbidden
    expect ann.send(Server.standings.mine(:month(last_month))).clerk.set_asides
      == [SetAside { month: last_month, reason: "Ill" }]
    expect ann.send(Server.standings.mine(:month(opening_month))).clerk.set_asides.is_empty()
  })
}

test "the form sets a clerk aside for the month that's on the screen" with test_tabs {
  play(() => {
    ann_id = invited("ann").1
    office = signed_in("manager").open_tab("/standings/{ann_id}")
    office.click("Previous month")
    office.type("A reason, which they'll see", "Ill")
    office.click("Set aside")
    expect office.is_visible("February 2027") and office.is_visible("Set aside for this month: Ill")
    office.click("Next month")
    expect office.is_visible("Not ranked. That takes 10 more ratings in this month.")
  })
}

test "a reason can't be blank, and takes up to 200 characters" with test_tabs {
  play(() => {
    office = signed_in("manager").open_tab("/standings/{invited("C").1}")
    for refused in ["   ", "가".repeat(201)] {
      office.type("A reason, which they'll see", refused)
      office.click("Set aside")
      expect office.texts(css(".field-error")) == ["Give a reason of up to 200 characters."]
      expect signed_in("C").send(Server.standings.mine(none)).clerk.set_asides.is_empty()
    }

    office.type("A reason, which they'll see", "가".repeat(200))
    office.click("Set aside")
    expect office.is_visible("Set aside for this month: {"가".repeat(200)}")
  })
}

test "a manager whose screen is behind can't replace or undo another's reason" {
  play(() => {
    (id, first, second) = (invited("ann").1, signed_in("manager"), invited("bo", :manager).0)
    first.send(setting_aside(id, opening_month))
    expect second.send(setting_aside(id, opening_month, "In training")) fails e
      and e.message == "This clerk has already been set aside."
    expect second.send(undoing(id, opening_month, "In training")) fails e
      and e.code == "changed_elsewhere"
  })
}

// ## Setting oneself aside

const not_your_own = "Another manager has to set you aside, or undo that."

// Leaves A and B as the store's only managers, and returns the ids of A, B and C.
fn open_with_two_managers() -> (Text, Text, Text) {
  (a_id, b_id, c_id) = (invited("A", :manager).1, invited("B", :manager).1, invited("C").1)
  _ = signed_in("A").send(Server.people.set_role(id_of("manager"), :clerk))
  (a_id, b_id, c_id)
}

test "a manager can't drop their own worst month, unless they're the only one" {
  play(() => {
    (a_id, b_id, c_id) = open_with_two_managers()
    for (day, stars) in [("01-10", "5"), ("02-10", "5"), ("03-10", "1")] {
      wait_until("{day}T12:00")
      work(signed_in("B"), :new_phone, stars.repeat(15))
      work(signed_in("C"), :new_phone, "4".repeat(15))
    }

    wait_until("04-05T10:00")
    (a, b) = (signed_in("A"), signed_in("B"))
    as_worked: List<Text> = ["B 45/45 367 #2 367 #2", "C 45/45 400 #1 400 #1"]
    without_march: List<Text> = ["B 30/30 500 #1 500 #1", "C 45/45 400 #2 400 #2"]
    expect b.send(setting_aside(b_id, march)) fails e and e.message == not_your_own
    expect summary(first_quarter, asked_by: "B") == as_worked
    a.send(setting_aside(b_id, march))
    expect b.send(undoing(b_id, march)) fails e and e.message == not_your_own
    expect summary(first_quarter, asked_by: "B") == without_march
    a.send(undoing(b_id, march))
    for id in [c_id, a_id] {
      b.send(setting_aside(id, march))
      b.send(undoing(id, march))
    }

    expect summary(first_quarter, asked_by: "B") == as_worked
    _ = b.send(Server.people.set_disabled(a_id, true))
    b.send(Server.people.invite("New", "new@example.com", :manager))
    for change in [setting_aside(b_id, march), undoing(b_id, march), setting_aside(b_id, march)] {
      b.send(change)
    }

    _ = b.send(Server.people.set_disabled(a_id, false))
    expect b.send(undoing(b_id, march)) fails e and e.message == not_your_own
    expect summary(first_quarter, asked_by: "B") == without_march
  })
}

test "a manager's own page offers neither change, while there's another manager" with test_tabs {
  play(() => {
    (a_id, b_id, _) = open_with_two_managers()
    (a, b) = (signed_in("A"), signed_in("B"))
    is_aside = each(false, true)
    if is_aside { a.send(setting_aside(b_id, march)) }
    button = if is_aside { "Stop setting aside" } else { "Set aside" }
    expect a.open_tab("/standings/{b_id}?month=2028-03").is_visible(button)

    tab = b.open_tab("/standings/{b_id}?month=2028-03")
    expect tab.is_visible(not_your_own) and tab.count(css("section button, input")) == 0
    _ = b.send(Server.people.set_role(a_id, :clerk))
    expect becomes_true(5s, () => tab.is_visible(button)) and not tab.is_visible(not_your_own)
    _ = b.send(Server.people.set_role(a_id, :manager))
    tab.click("한국어")
    expect becomes_true(
      5s,
      () => tab.is_visible("본인의 순위 제외와 그 해제는 다른 점장이 해야 합니다."),
    )
  })
}

test "of two managers who disable each other and set themselves aside, at most one does" {
  play(() => {
    (a_id, b_id, _) = open_with_two_managers()
    (managers, ids) = ([signed_in("A"), signed_in("B")], [a_id, b_id])
    replies = simulate(only: [], () => tasks.map_index(4, i => {
      if i < 2 { return managers[i].post_call(setting_aside(ids[i], march)) }
      managers[i - 2].post_call(Server.people.set_disabled(ids[3 - i], true))
    }))

    is_done = replies.map(reply => reply.status() == 200)
    expect is_done[..] is [_, false, true, false] | [false, _, false, true]
  })
}
