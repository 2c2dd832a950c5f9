import calls { Edit }
import tasks
import test_tabs { BrowserTab, css }
import server/scenarios { anonymous, becomes_true, kill, move_clock, start, wait }
import ./main { play }
import ./people
import ./scenes {
  change_to, changing_to, confirming, february, first_quarter, hire_everyone, id_of, invited,
  january, march, past_month, report_for, setting_aside, signed_in, summary, table_rows,
  threshold_setting, wait_until, with_e_set_aside, work, work_a_quarter,
}
import ./standings

with scenarios

const out_of_range = "Enter a whole number from 5 to 100."

// A manager and a clerk have to be told the same.
fn needed_for(period: Period) -> Int {
  needed = report_for(period).yardstick.ratings_needed
  expect signed_in("C").send(Server.standings.mine(period)).yardstick.ratings_needed == needed
  needed
}

// E has just ten ratings, and no billing dispute.
fn work_january() {
  hire_everyone()
  wait_until("01-10T09:00")
  work(signed_in("C"), :new_phone, "5".repeat(15))
  work(signed_in("C"), :billing_dispute, "2".repeat(5))
  work(signed_in("D"), :new_phone, "4".repeat(5))
  work(signed_in("D"), :billing_dispute, "4".repeat(15))
  work(signed_in("E"), :new_phone, "5".repeat(10))
}

fn work_february() {
  wait_until("02-10T09:00")
  work(signed_in("C"), :new_phone, "5".repeat(13))
  work(signed_in("D"), :billing_dispute, "4".repeat(12))
  work(signed_in("E"), :billing_dispute, "3".repeat(5))
  wait_until("03-02T09:00")
}

test "raising the threshold past a part-timer brings billing disputes back" {
  play(() => {
    work_january()
    at_first = report_for(:month(january))
    expect needed_for(:month(january)) == 10 and at_first.yardstick.compared == [:new_phone]
    expect summary(:month(january))
      == ["C 20/20 425 #2 500 #1", "D 20/20 400 #3 400 #3", "E 10/10 500 #1 500 #1"]

    for threshold in [11, 20] {
      change_to(threshold)
      expect needed_for(:month(january)) == threshold
      expect report_for(:month(january)).yardstick.compared == [:new_phone, :billing_dispute]
      expect summary(:month(january))
        == ["C 20/20 425 #1 380 #2", "D 20/20 400 #2 400 #1", "E 10/10"]
    }

    change_to(21)
    expect summary(:month(january)) == ["C 20/20", "D 20/20", "E 10/10"]
    change_to(10)
    expect report_for(:month(january)) == at_first
  })
}

test "last month follows the threshold, and a quarter takes three times as many" {
  play(() => {
    work_january()
    work_february()
    expect summary(:month(february)) == ["C 13/13 500 #1", "D 12/12 400 #2", "E 5/5"]
    expect summary(first_quarter) == ["C 33/33 455 #1 361 #2", "D 32/32 400 #2 400 #1", "E 15/15"]

    change_to(5)
    expect summary(:month(february)) == ["C 13/13 500 #1", "D 12/12 400 #2", "E 5/5 300 #3"]
    expect needed_for(first_quarter) == 15
    expect summary(first_quarter)
      == ["C 33/33 455 #1 361 #3", "D 32/32 400 #3 400 #2", "E 15/15 433 #2 408 #1"]

    change_to(11)
    expect needed_for(first_quarter) == 33
    expect summary(first_quarter) == ["C 33/33 455 #1 361 #1", "D 32/32", "E 15/15"]
  })
}

test "no threshold ranks a clerk who is set aside" {
  play(() => {
    work_january()
    signed_in("A").send(setting_aside(id_of("D"), january, "Training"))
    change_to(5)
    expect summary(:month(january)) == ["C 20/20 425 #2 500 #1", "D 20/20", "E 10/10 500 #1 500 #1"]
  })
}

test "only a manager changes the threshold, and only to a whole number from 5 to 100" {
  play(() => {
    hire_everyone()
    a = signed_in("A")
    for typed in ["4", "101", "7.5", "", " ", "-10", "ten", "1e1", "99999999999999999999"] {
      expect a.send(changing_to(typed)) fails e and e.message == out_of_range
    }

    expect signed_in("C").send(changing_to("20")) fails e and e.kind is :forbidden
    expect anonymous().send(changing_to("20")) fails e and e.kind is :signed_out
    a.send(changing_to("10"))
    expect threshold_setting()
      == Setting { choice: Choice { threshold: 10, changed_at: none }, changed_by: none }

    for threshold in [5, 100] {
      a.send(changing_to(" {threshold} "))
      expect threshold_setting().choice.threshold == threshold
    }
  })
}

test "a change is refused after another manager's, and the same number changes nothing" {
  play(() => {
    hire_everyone()
    wait_until("01-10T10:00")
    (a, b) = (signed_in("A"), signed_in("B"))
    (stale_15, stale_20) = (changing_to("15"), changing_to("20"))
    a.send(changing_to("15"))
    by_a = threshold_setting()
    expect by_a.choice.threshold == 15 and by_a.changed_by == "A"
    expect b.send(stale_20) fails e and e.code == "changed_elsewhere"
    wait_until("01-10T10:05")
    for same in [stale_15, changing_to("15")] { b.send(same) }
    expect threshold_setting() == by_a

    b.send(changing_to("20"))
    kill()
    start([])
    expect threshold_setting().choice.threshold == 20 and threshold_setting().changed_by == "B"
    expect threshold_setting().choice.changed_at is some(at)
      and "{at}".starts_with("2028-01-10T01:05")
  })
}

test "a change is refused after one that was undone, but not after a renaming" {
  play(() => {
    hire_everyone()
    (b, stale) = (signed_in("B"), changing_to("20"))
    for threshold in [15, 10] { change_to(threshold) }
    expect b.send(stale) fails e and e.code == "changed_elsewhere"

    fresh = changing_to("20")
    _ = b.send(Server.people.rename(id_of("A"), Edit.of("A", "Ann")))
    expect threshold_setting().changed_by == "Ann"
    b.send(fresh)
  })
}

test "of two changes at once, one is saved and the other is refused" {
  play(() => {
    managers = [signed_in("manager"), invited("B", :manager).0]
    changes = [changing_to("15"), changing_to("20")]
    replies = simulate(only: [], () => tasks.map_index(2, i => managers[i].post_call(changes[i])))
    saved = threshold_setting()
    expect (
      saved.choice.threshold,
      saved.changed_by else "",
      replies.map(it => it.status() == 200),
    ) is (15, "Manager", [true, false]) | (20, "B", [false, true])
  })
}

// ## Final months

test "a final month keeps its threshold, and a quarter the one that it became final with" {
  play(() => {
    work_a_quarter(has_e: true)
    wait_until("04-05T10:00")
    periods: List<Period> = [:month(january), :month(february), :month(march), first_quarter]
    for (month, threshold) in [(march, 6), (january, 13), (february, 8)] {
      change_to(threshold)
      expect needed_for(first_quarter) == 3 * threshold
      as_confirmed = periods.map(it => report_for(it))
      signed_in("B").send(confirming(month))
      expect periods.map(it => report_for(it)) == as_confirmed
      move_clock(-1h)  // So the times don't say which month was last.
    }

    as_paid = periods.map(it => report_for(it))
    for threshold in [5, 100] {
      change_to(threshold)
      expect periods.map(it => report_for(it)) == as_paid
    }

    kill()
    start([])
    expect periods.map(needed_for) == [13, 8, 6, 24] and summary(first_quarter) == with_e_set_aside
    expect summary(:month(january)) == ["C 12/12", "D 12/12", "E 20/20"]
    expect summary(:month(march)) == ["C 6/6 200 #2 200 #2", "E 15/15 400 #1 400 #1"]
    expect needed_for(:month(YearMonth { ..march, month: 4 })) == 100
  })
}

// At 11, nothing moves in February, but nobody would be ranked for the quarter that it completes.
test "a confirmation is refused after a change to the threshold, unless that's been undone" {
  play(() => {
    work_a_quarter(has_e: true)
    wait_until("04-05T10:00")
    b = signed_in("B")
    for month in [january, march] { b.send(confirming(month)) }
    (asked, before) = (confirming(february), summary(:month(february)))
    change_to(11)
    expect summary(:month(february)) == before
    expect b.send(asked) fails e and e.code == "changed_elsewhere"

    change_to(10)
    b.send(asked)
    change_to(11)
    b.send(asked)
    expect needed_for(:month(february)) == 10 and summary(first_quarter) == with_e_set_aside
  })
}

test "a month that's made final as the threshold changes keeps the one that was confirmed" {
  play(() => {
    managers = [signed_in("manager"), invited("B", :manager).0]
    both = [confirming(past_month), changing_to("20")]
    replies = simulate(only: [], () => tasks.map_index(2, i => managers[i].post_call(both[i])))
    expect replies[1].status() == 200
    expect report_for(:month(past_month)).yardstick.ratings_needed
      == if replies[0].status() == 200 { 10 } else { 20 }
  })
}

// ## Through the page

const field = "Ratings for a month, from 5 to 100"

fn bar_on(tab: BrowserTab) -> List<Text> { tab.texts(css(".threshold > *")) }
fn in_dialog(tab: BrowserTab) -> List<Text> { tab.texts(css("dialog [role=status] p")) }

fn save(tab: BrowserTab, typed: Str) {
  tab.type(field, typed)
  tab.click("Save")
}

fn change_on(tab: BrowserTab, typed: Str) {
  tab.click("Change the number")
  save(tab, typed)
}

test "a manager changes the number from the standings, and everyone's screens follow"
    with test_tabs {
  play(() => {
    work_january()
    (office, own) = (signed_in("A").open_tab("/standings"), signed_in("E").open_tab("/results"))
    expect bar_on(office) == ["It takes 10 ratings to be ranked.", "Change the number"]
    change_on(office, "11")
    expect bar_on(office)[..2]
      == ["It takes 11 ratings to be ranked.", "Last changed by A on January 10, 2028, 9:00 AM"]
    expect table_rows(office, ".standings") == [
      "D | 2nd | 4.00 | 0.00 | 4.00 | 1st | 20 | 100%",
      "C | 1st | 4.25 | −0.45 | 3.80 | 2nd | 20 | 100%",
    ]
    expect office.texts(css(".common .mix-bar > div")) == ["60%", "40%"]
    expect office.texts(css(".left-out strong"))
      == ["Plan change", "Setup help", "Repair", "Cancellation"]
    expect office.texts(css(".unranked small")) == ["Has 10 of the 11 ratings needed"]
    expect becomes_true(5s, () => bar_on(own) == ["It takes 11 ratings to be ranked."])
    expect own.is_visible("Not ranked. That takes 1 more rating in this month.")

    change_on(office, "21")
    expect office.is_visible("Nobody is ranked for this month. It takes 21 ratings to be ranked.")
    office.click("Quarter")
    expect office.is_visible("Nobody is ranked for this quarter. It takes 63 ratings to be ranked.")
  })
}

test "a quarter's screens give three times the number" with test_tabs {
  play(() => {
    work_january()
    work_february()
    office = signed_in("A").open_tab("/standings?quarter=2028-Q1")
    expect office.texts(css(".unranked small")) == ["Has 15 of the 30 ratings needed"]
    office.click("Change the number")
    expect in_dialog(office) == ["It now takes 10 for a month, and 30 for a quarter."]
    expect office.value(field) == "10"
    save(office, "11")
    expect bar_on(office)[0] == "It takes 33 ratings to be ranked."
    expect office.texts(css(".unranked small"))
      == ["Has 32 of the 33 ratings needed", "Has 15 of the 33 ratings needed"]
    office.click("D")
    expect office.is_visible("Not ranked. This quarter has 32 of the 33 ratings needed.")
    expect bar_on(office) == ["It takes 33 ratings to be ranked."]
  })
}

test "any other value is refused with the range, in both languages" with test_tabs {
  play(() => {
    office = signed_in("manager").open_tab("/standings")
    for typed in ["4", "101", "7.5", ""] {
      change_on(office, typed)
      expect office.texts(css(".field-error")) == [out_of_range]
      office.click("Cancel")
    }

    expect threshold_setting().choice == Choice { threshold: 10, changed_at: none }
    office.click("한국어")
    office.click("기준 바꾸기")
    office.type(css("dialog input"), "4")
    office.click("저장")
    expect office.texts(css(".field-error")) == ["5에서 100 사이의 정수를 입력해 주세요."]
    office.type(css("dialog input"), "100")
    office.set_network(each(:ok, :lost_reply(1)))
    office.click("저장")
    wait(10s)
    expect bar_on(office)[0] == "순위에 들려면 평가 100건이 필요합니다."
      and in_dialog(office).is_empty()

    // The word for PM comes from the browser's own data, and differs between versions.
    expect bar_on(office)[1].replace("PM", "오후")
      == "2027년 3월 1일 오후 6:00에 Manager 님이 마지막으로 변경"
  })
}

test "a manager who began before another saved is refused, and shown the new number"
    with test_tabs {
  play(() => {
    hire_everyone()
    wait_until("01-10T10:00")
    (a, b) = (signed_in("A").open_tab("/standings"), signed_in("B").open_tab("/standings"))
    for tab in [a, b] { tab.click("Change the number") }
    if each(true, false) {
      save(a, "15")
      wait(5s)  // B's screen has caught up.
      save(b, "20")
    } else {
      b.set_network(:late_request(5s))
      save(b, "20")
      save(a, "15")
      b.set_network(:ok)
      wait(10s)
    }

    by_a: Text = "Last changed by A on January 10, 2028, 10:00 AM"
    expect b.has_text(css("dialog"), "has changed since you")
    expect in_dialog(b) == ["It now takes 15 for a month, and 45 for a quarter.", by_a]

    wait_until("01-10T10:05")
    save(b, "15")
    expect in_dialog(b).is_empty() and bar_on(b)[..2] == ["It takes 15 ratings to be ranked.", by_a]
    change_on(b, "20")
    expect bar_on(b)[..2]
      == ["It takes 20 ratings to be ranked.", "Last changed by B on January 10, 2028, 10:05 AM"]
  })
}

test "a final month's screens give its own number, and offer no change" with test_tabs {
  play(() => {
    work_january()
    wait_until("02-04T09:00")
    signed_in("A").send(confirming(january))
    change_to(21)
    for (name, path) in [("A", "/standings"), ("E", "/results")] {
      tab = signed_in(name).open_tab("{path}?month=2028-01")
      expect bar_on(tab) == ["It takes 10 ratings to be ranked."]
      tab.click("Next month")
      expect bar_on(tab)[0] == "It takes 21 ratings to be ranked."
      expect tab.is_visible("Change the number") == (name == "A")
    }
  })
}

test "how it works gives the store's number, and three times that" with test_tabs {
  play(() => {
    hire_everyone()
    tab = signed_in("C").open_tab("/how-it-works")
    expect tab.has_text(css("ol"), "at least 10 ratings")
    change_to(5)
    expect becomes_true(5s, () => tab.is_visible("It takes 15 ratings to be ranked."))
    expect tab.is_visible(
      "Every clerk with at least 5 ratings is ranked, unless a manager has set them aside."
    )
  })
}
