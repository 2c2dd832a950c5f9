import calls { Edit }
import tasks
import test_tabs { BrowserTab, css }
import server/scenarios { anonymous, becomes_true, kill, move_clock, start, wait }
import ./corrections
import ./main { play }
import ./people
import ./ratings
import ./scenes {
  change_to, confirming, february, first_quarter, giving, hire_everyone, id_of, invited, january,
  march, past_month, report_for, serve, setting_aside, signed_in, summary, undoing, wait_until,
  with_e_set_aside, work, work_a_busy_january, work_a_quarter,
}
import ./standings
import ./visits

with scenarios

const is_final = "This month is final, so it can't be changed."
const too_soon = "A month can't be made final until the 4th of the next month."

// A manager and a clerk have to be told the same.
fn finality_of(period: Period) -> Finality {
  shown = signed_in("B").send(Server.standings.everyone(period)).finality
  expect signed_in("B").send(Server.standings.of_clerk(id_of("C"), period)).finality == shown
  expect signed_in("C").send(Server.standings.mine(period)).finality == shown
  shown
}

test "a manager can make a month final from the 4th of the next, and a clerk never can" {
  play(() => {
    hire_everyone()
    wait_until("03-31T23:59")
    (_, shown) = serve(signed_in("C"), :repair)
    wait_until("04-03T23:58")
    (a, c, before_rating) = (signed_in("A"), signed_in("C"), confirming(march))
    expect a.send(before_rating) fails e and e.message == too_soon
    anonymous().send(giving(shown, 4))

    wait_until("04-04T00:00")
    expect c.send(confirming(march)) fails e and e.kind is :forbidden
    expect a.send(before_rating) fails e and e.code == "changed_elsewhere"
    a.send(confirming(march))
    expect finality_of(:month(march)) is :final_month("A", _)
      and summary(:month(march)) == ["C 1/1"]
    for number in [4, 5] {
      expect a.send(confirming(YearMonth { ..march, month: number })) fails e
        and e.message == too_soon
    }

    last = YearMonth { year: 9999, month: 12 }
    nothing = Seen.of(Outcome { ratings_needed: 10, figures: [], set_asides: [] })
    expect a.send(Server.standings.everyone(:month(last))).offer is none
    expect a.send(Server.finals.make_final(last, nothing)) fails e and e.message == too_soon
  })
}

test "a final month keeps its set-asides, and who made it final" {
  play(() => {
    work_a_quarter(has_e: true)
    wait_until("04-05T10:00")
    (a, b, again) = (signed_in("A"), signed_in("B"), confirming(january))
    a.send(confirming(january))
    made = finality_of(:month(january))
    expect made is :final_month("A", at) and "{at}".starts_with("2028-04-05T01:00")

    for manager in [a, b] {
      for change in [undoing(id_of("E"), january, "Training"), setting_aside(id_of("C"), january)] {
        expect manager.send(change) fails e and e.message == is_final
      }

      manager.send(setting_aside(id_of("C"), february))
      manager.send(undoing(id_of("C"), february))
    }

    wait(1h)
    b.send(again)
    expect finality_of(:month(january)) == made
  })
}

test "a quarter is final once its months are, and then only its names change" {
  play(() => {
    work_a_quarter(has_e: true)
    wait_until("04-05T10:00")
    (a, b) = (signed_in("A"), signed_in("B"))
    a.send(confirming(january))
    expect finality_of(first_quarter) == :provisional([february, march])
    b.send(confirming(march))
    expect finality_of(first_quarter) == :provisional([february])
    b.send(confirming(february))
    expect finality_of(first_quarter) is :final_quarter
      and summary(first_quarter) == with_e_set_aside

    periods: List<Period> = [first_quarter, :month(january), :month(february), :month(march)]
    var expected = periods.map(it => (report_for(it), finality_of(it)))
    for name in ["A", "D"] { _ = b.send(Server.people.set_disabled(id_of(name), true)) }
    _ = b.send(Server.people.rename(id_of("C"), Edit.of("C", "Cy")))
    for name in ["C", "E"] { work(signed_in(name), :repair, "15-") }
    kill()
    start([])
    for edit it in expected { it.0.clerks[0].name = "Cy" }
    expect periods.map(it => (report_for(it), finality_of(it))) == expected
  })
}

test "a confirmation is refused after any change to the month's set-asides" {
  play(() => {
    work_a_quarter(has_e: true)
    wait_until("04-05T10:00")
    (a, b, asked) = (signed_in("A"), signed_in("B"), confirming(january))

    // A had no visits, and a new reason moves no score.
    for changes in [
      [setting_aside(id_of("A"), january)][..],
      [undoing(id_of("A"), january), undoing(id_of("E"), january, "Training")][..],
      [setting_aside(id_of("E"), january, "Away")][..],
    ] {
      for change in changes { b.send(change) }
      expect a.send(asked) fails e and e.code == "changed_elsewhere"
    }

    expect finality_of(:month(january)) == :provisional([january])
  })
}

test "a confirmation isn't refused after a renaming, or a change to another month" {
  play(() => {
    work_a_quarter(has_e: true)
    wait_until("04-05T10:00")
    (a, b, asked) = (signed_in("A"), signed_in("B"), confirming(january))
    _ = b.send(Server.people.rename(id_of("C"), Edit.of("C", "Zoe")))
    b.send(setting_aside(id_of("D"), february))
    work(signed_in("D"), :repair, "3")
    a.send(asked)
    _ = b.send(Server.people.rename(id_of("A"), Edit.of("A", "Ann")))
    expect finality_of(:month(january)) is :final_month("Ann", _)
  })
}

test "of two confirmations and a setting aside at once, only what was confirmed becomes final" {
  play(() => {
    (_, c_id) = invited("C")
    (a, b) = (signed_in("manager"), invited("B", :manager).0)
    asked = confirming(past_month)
    replies = simulate(only: [], () => tasks.map_index(3, i => match i {
      0 => a.post_call(asked)
      1 => b.post_call(asked)
      else => b.post_call(setting_aside(c_id, past_month))
    }))

    results = a.send(Server.standings.of_clerk(c_id, :month(past_month)))
    was_made_final = results.finality is :final_month(_, _)
    expect replies.map(it => it.status() == 200)
      == [was_made_final, was_made_final, not was_made_final]
    expect results.clerk.set_asides.is_empty() == was_made_final
  })
}

test "setting the clock back doesn't reopen a final month" {
  play(() => {
    hire_everyone()
    wait_until("03-31T23:00")
    (visit_id, shown) = serve(signed_in("C"), :repair)
    wait_until("04-04T00:00")
    signed_in("A").send(confirming(march))
    move_clock(-72h - 30m)
    (a, c, seen) = (signed_in("A"), signed_in("C"), Seen.of(shown.purpose))
    expect anonymous().send(Server.ratings.look_up(shown.code)) is :closed
    expect anonymous().send(giving(shown, 1)) fails e and e.kind is :invalid
    for change in [
      Server.corrections.change_purpose(visit_id, seen, :new_phone),
      Server.corrections.remove(visit_id, seen),
    ] {
      expect a.send(change) fails e and e.kind is :invalid
    }

    expect c.send(Server.visits.record(:repair)) fails e and e.message == is_final
    expect summary(:month(march)) == ["C 0/1"]
  })
}

// ## Through the page

fn finality_on(tab: BrowserTab) -> List<Text> { tab.texts(css(".finality > *")) }

test "a month's standings say from when it can be made final, and then ask first" with test_tabs {
  play(() => {
    wait_until("04-03T23:58")
    office = signed_in("manager").open_tab("/standings?month=2028-03")
    expect finality_on(office) == ["Provisional", "It can be made final from April 4, 2028."]
    wait_until("04-04T00:00")
    office.reload()
    office.click("Make this month final")
    expect office.is_visible("Make March 2028 final?")
    expect office.has_text(css("dialog"), "Nobody can undo this.")
    office.click("Cancel")
    expect finality_on(office) == ["Provisional", "Make this month final"]

    office.click("Make this month final")
    office.set_network(each(:ok, :lost_reply(1)))
    office.click("Make final")
    wait(10s)
    expect finality_on(office) == ["Final", "Made final by Manager on April 4, 2028, 12:00 AM"]
    office.click("Next month")
    expect finality_on(office) == ["Provisional", "It can be made final from May 4, 2028."]
  })
}

test "everyone is told what's final, and nobody is offered a change to it" with test_tabs {
  play(() => {
    work_a_quarter(has_e: true)
    wait_until("04-05T10:00")
    (a, b, c) = (signed_in("A"), signed_in("B"), signed_in("C"))
    a.send(confirming(january))
    screens = [
      (a, Text("/standings")),
      (b, "/standings/{id_of("E")}"),
      (b, "/standings/{id_of("C")}"),
      (c, "/results"),
    ]
    for (user, path) in screens {
      tab = user.open_tab("{path}?month=2028-01")
      expect finality_on(tab) == ["Final", "Made final by A on April 5, 2028, 10:00 AM"]
      expect not tab.is_visible("Setting aside")
      tab.click("Quarter")
      expect finality_on(tab) == ["Provisional", "Not final yet: February and March"]
      tab.close()
    }

    own = c.open_tab("/results?month=2028-02")
    expect finality_on(own) == ["Provisional"]
    own.click("Quarter")
    for month in [march, february] { b.send(confirming(month)) }
    expect becomes_true(5s, () => finality_on(own) == ["Final"])
    own.visit("/results?month=2028-01&lang=ko")
    expect finality_on(own)[0] == "확정" and own.has_text(css(".finality"), "10:00에 A 님이 확정")
    expect finality_on(own)[1].starts_with("2028년 4월 5일 ")
  })
}

test "a manager who was asked before a clerk was set aside has to start again" with test_tabs {
  play(() => {
    work_a_quarter(has_e: true)
    wait_until("04-05T10:00")
    office = signed_in("A").open_tab("/standings?month=2028-02")
    office.click("Make this month final")
    signed_in("B").send(setting_aside(id_of("D"), february))
    wait(each(0s, 5s))  // The screen behind the question may or may not have caught up.
    office.click("Make final")
    expect office.has_text(css("body"), "has changed since you saw it")
    expect finality_of(:month(february)) == :provisional([february])

    wait(5s)
    office.click("Make this month final")
    office.click("Make final")
    expect finality_on(office)[0] == "Final" and office.is_visible("Set aside: Ill")
    expect summary(first_quarter) == ["C 30/30 400 #1 348 #2", "D 12/12", "E 30/30 400 #1 400 #1"]
    office.click("Quarter")
    expect office.texts(css(".unranked small")) == ["Has 12 of the 30 ratings needed"]
    expect office.texts(css(".uncounted li")) == [
      "February 2028 isn't counted for D, who was set aside: Ill",
      "January 2028 isn't counted for E, who was set aside: Training",
    ]
  })
}

test "a change from before the question doesn't stop its answer" with test_tabs {
  play(() => {
    hire_everyone()
    office = signed_in("A").open_tab("/standings?month=2027-01")
    signed_in("B").send(setting_aside(id_of("D"), past_month))
    wait(5s)
    office.click("Make this month final")
    office.click("Make final")
    expect finality_on(office)[0] == "Final"
  })
}

test "a form that was open as its month became final says so" with test_tabs {
  play(() => {
    hire_everyone()
    office = signed_in("B").open_tab("/standings/{id_of("C")}?month=2027-01")
    office.type("A reason, which they'll see", "Ill")
    office.set_network(:late_request(5s))
    office.click("Set aside")
    signed_in("A").send(confirming(past_month))
    wait(10s)
    expect office.has_text(css("body"), is_final)
  })
}

// ## A quarter's last remaining month

const for_good = "Its scores, places and set-asides will never change again. Nobody can undo this."

// Opens a month's question, and returns what it says.
fn question_on(office: BrowserTab, month: YearMonth) -> List<Text> {
  office.visit("/standings?month={month}")
  office.click("Make this month final")
  office.texts(css("dialog :is(h2, p)"))
}

fn with_the_quarter_at(needed: Int) -> Text {
  "Q1 2028 becomes final too, since this is its last remaining month. "
    + "It takes {needed} ratings to be ranked for the quarter. "
    + "Neither the month's nor the quarter's scores, places and set-asides will ever change again. "
    + "Nobody can undo this."
}

test "only the last remaining month's question names the quarter and its ratings" with test_tabs {
  set_time_limit(120s)
  play(() => {
    work_a_busy_january()
    wait_until("04-05T10:00")
    office = signed_in("A").open_tab("/standings")
    for (month, name) in [(january, "January"), (february, "February")] {
      expect question_on(office, month) == ["Make {name} 2028 final?", for_good]
      office.click("Make final")
    }

    for (threshold, needed, answer) in [
      (10, 30, "Cancel"), (5, 15, "Cancel"), (10, 30, "Make final"),
    ] {
      change_to(threshold)
      expect finality_of(first_quarter) == :provisional([march])
      expect question_on(office, march) == ["Make March 2028 final?", with_the_quarter_at(needed)]
      office.click(answer)
    }

    expect finality_of(first_quarter) is :final_quarter
    expect report_for(first_quarter).yardstick.ratings_needed == 30
    expect summary(first_quarter) == ["C 30/30 440 #1 380 #2", "D 30/30 400 #2 400 #1", "E 15/15"]
  })
}

test "a confirmation is refused if its month has since become the last remaining one"
    with test_tabs {
  play(() => {
    hire_everyone()
    wait_until("04-05T10:00")
    signed_in("A").send(confirming(march))
    (a, b) = (signed_in("A").open_tab("/standings"), signed_in("B").open_tab("/standings"))
    catching_up = each(0s, 5s)
    expect question_on(a, january)[1] == for_good
    signed_in("B").send(confirming(february))
    wait(catching_up)
    a.click("Make final")
    expect a.has_text(css("body"), "has changed since you saw it")
    expect finality_of(first_quarter) == :provisional([january])

    for tab in [a, b] {
      expect question_on(tab, january)[1] == with_the_quarter_at(30)
    }

    a.click("Make final")
    expect finality_of(first_quarter) is :final_quarter
    wait(catching_up)
    b.click("Make final")
    expect b.texts(css("[role=alert]")).all(text => text.is_empty())
    expect finality_on(b) == ["Final", "Made final by A on April 5, 2028, 10:00 AM"]
  })
}

test "the quarter is named in Korean too, and the question fits a phone" with test_tabs {
  play(() => {
    wait_until("04-05T10:00")
    manager = signed_in("manager")
    for month in [january, march] { manager.send(confirming(month)) }
    office = manager.open_tab("/standings?month=2028-02&lang=ko")
    office.resize(390, 600)
    office.click("이 달 확정하기")
    expect office.has_text(
      css("dialog"),
      "2028년 1분기도 함께 확정됩니다. 분기 순위에 들려면 평가 30건이",
    )
    box = office.bounding_box(css("dialog"))
    expect box.x + box.width <= 390.0 and box.y + box.height <= 600.0
  })
}

test "a final month can be confirmed again, whatever has become of its quarter" {
  play(() => {
    wait_until("04-05T10:00")
    (manager, from_before) = (signed_in("manager"), confirming(january))
    for month in [january, february, march] {
      manager.send(confirming(month))
      expect manager.send(from_before) succeeds
    }
  })
}

test "of a quarter's last two months, confirmed at once, just one becomes final" {
  play(() => {
    managers = [signed_in("manager"), invited("B", :manager).0]
    months = Period.quarter(Quarter { year: 2026, number: 4 }).months()
    managers[0].send(confirming(months[2]))
    both = [confirming(months[0]), confirming(months[1])]
    replies = simulate(only: [], () => tasks.map_index(2, i => managers[i].post_call(both[i])))
    expect replies.count(reply => reply.status() == 200) == 1
  })
}
