// Standings for a quarter.
import calls { Seen }
import test_tabs { css }
import server/scenarios { anonymous }
import ../share/periods { Period, Quarter }
import ../share/purposes { Purpose }
import ./corrections
import ./main { play }
import ./scenes {
  february, first_quarter, giving, hire_everyone, id_of, january, march, report_for, serve,
  setting_aside, signed_in, summary, table_rows, undoing, wait_until, with_e_set_aside, work,
  work_a_quarter,
}
import ./standings { SetAside }

with scenarios

fn mix(period: Period) -> List<Int> {
  report_for(period).yardstick.mix.tallies.map(tally => Int(tally.visits))
}

test "a quarter compares a purpose that none of its months can" {
  play(() => {
    work_a_quarter(has_e: false)
    expect summary(:month(january)) == ["C 12/12 500 #1 500 #1", "D 12/12 350 #2 500 #1"]
    expect summary(:month(february)) == ["C 12/12 400 #1", "D 18/18 300 #2"]
    expect summary(:month(march)) == ["C 6/6"]
    expect summary(first_quarter) == ["C 30/30 400 #1 325 #2", "D 30/30 320 #2 388 #1"]
    expect report_for(first_quarter).yardstick.compared == [:new_phone, :billing_dispute]
    expect mix(first_quarter) == [30, 0, 0, 0, 30, 0]
    expect signed_in("C").send(Server.standings.everyone(first_quarter)) fails e
      and e.kind is :forbidden
  })
}

test "a quarter takes 30 ratings, and leaves out removed visits" {
  play(() => {
    work_a_quarter(has_e: false, last_of_cs: "-")
    for clerk in ["D", "E"] {
      (visit_id, _) = serve(signed_in(clerk), :new_phone)
      signed_in("A").send(Server.corrections.remove(visit_id, Seen.of(Purpose.new_phone)))
    }

    expect summary(first_quarter) == ["C 29/30", "D 30/30 320 #1 388 #1"]
    expect summary(:month(january))[0] == "C 12/12 500 #1 500 #1"
    expect summary(:month(february))[0] == "C 12/12 400 #1"
  })
}

test "a set-aside month is in the store's mix, and in none of the clerk's own figures" {
  play(() => {
    work_a_quarter(has_e: true)
    expect summary(first_quarter) == with_e_set_aside
    expect mix(first_quarter) == [65, 0, 0, 0, 45, 0]
    training = SetAside { month: january, reason: "Training" }
    expect report_for(first_quarter).clerks.map(it => it.set_asides) == [[], [], [training]]

    signed_in("A").send(undoing(id_of("E"), january, "Training"))
    expect summary(first_quarter)
      == ["C 30/30 400 #1 348 #2", "D 30/30 320 #2 408 #1", "E 50/50 280 #3 299 #3"]
  })
}

test "a clerk whose only month was set aside is listed, with each month that was" {
  play(() => {
    hire_everyone()
    wait_until("02-10T12:00")
    work(signed_in("C"), :repair, "44")
    for (name, month) in [("C", march), ("C", february), ("D", january)] {
      signed_in("A").send(setting_aside(id_of(name), month, "{name} in {month}"))
    }

    expect summary(first_quarter) == ["C 0/0"] and mix(first_quarter) == [0, 0, 0, 2, 0, 0]
    expect reasons_shown_to("C") == ["C in 2028-02", "C in 2028-03"]
    expect reasons_shown_to("D") == ["D in 2028-01"] and reasons_shown_to("E").is_empty()
  })
}

fn reasons_shown_to(name: Str) -> List<Text> {
  signed_in(name).send(Server.standings.mine(first_quarter)).clerk.set_asides.map(it => it.reason)
}

test "a quarter ends at midnight in Korea, and a late rating goes with its visit" {
  play(() => {
    hire_everyone()
    wait_until("03-31T23:59")
    (_, shown) = serve(signed_in("C"), :repair)
    wait_until("04-01T00:00")
    _ = serve(signed_in("C"), :new_phone)
    wait_until("04-03T23:58")
    anonymous().send(giving(shown, 4))
    expect summary(:month(march)) == ["C 1/1"] and summary(first_quarter) == ["C 1/1"]
    expect summary(:quarter(Quarter { year: 2028, number: 2 })) == ["C 0/1"]
    expect summary(:quarter(Quarter { year: 2027, number: 1 })).is_empty()
    expect summary(:quarter(Quarter { year: 9999, number: 4 })).is_empty()
  })
}

// ## Through the page

test "a quarter's screens show all that a month's do" with test_tabs {
  play(() => {
    work_a_quarter(has_e: false)
    office = signed_in("A").open_tab("/standings")
    office.click("Quarter")
    expect office.address() == "/standings?quarter=2028-Q1" and office.is_visible("Q1 2028")
    expect table_rows(office, ".standings") == [
      "D | 2nd | 3.20 | +0.68 | 3.88 | 1st | 30 | 100%",
      "C | 1st | 4.00 | −0.75 | 3.25 | 2nd | 30 | 100%",
    ]
    expect office.texts(css(".common .mix-bar > div")) == ["50%", "50%"]
    left_out: List<Text> = ["Plan change", "Setup help", "Repair", "Cancellation"]
    expect office.texts(css(".left-out strong")) == left_out

    office.click("C")
    own = signed_in("C").open_tab("/results?quarter=2028-Q1")
    for tab in [office, own] {
      expect tab.texts(css(".verdict"))
        == ["On the compared purposes, this workload lifted the score by 0.75 stars."]
      expect tab.texts(css(".stats dd"))
        == ["4.00", "1st of 2", "−0.75", "Down 1 place", "3.25", "2nd of 2"]
      expect tab.texts(css(".left-out strong")) == left_out
      expect not tab.is_visible("Setting aside") and tab.count(css(".uncounted")) == 0
      expect not tab.has_text(css("body"), "3.88") and not tab.has_text(css("body"), "3.20")
    }

    own.visit("/standings?quarter=2028-Q1")
    expect own.is_visible("Only a manager can see the standings.")
  })
}

test "a clerk who is short of a quarter's 30 ratings is told so" with test_tabs {
  play(() => {
    work_a_quarter(has_e: false, last_of_cs: "-")
    office = signed_in("A").open_tab("/standings?quarter=2028-Q1")
    expect office.texts(css(".unranked small")) == ["Has 29 of the 30 ratings needed"]
    office.click("C")
    expect office.is_visible("Not ranked. This quarter has 29 of the 30 ratings needed.")
    expect signed_in("D").open_tab("/results?quarter=2028-Q1").texts(css(".stats dd"))
      == ["3.20", "1st of 1", "+0.68", "Same place", "3.88", "1st of 1"]
  })
}

test "with no purpose in common, a month's and a quarter's results say so" with test_tabs {
  play(() => {
    hire_everyone()
    wait_until("01-10T12:00")
    work(signed_in("C"), :new_phone, "5".repeat(30))
    work(signed_in("D"), :repair, "3".repeat(30))
    for (query, verdict) in [
      ("month=2028-01", "This month's workloads can't be compared."),
      ("quarter=2028-Q1", "This quarter's workloads can't be compared."),
    ] {
      tab = signed_in("D").open_tab("/results?{query}")
      expect tab.texts(css(".stats dt, .stats dd")) == ["Raw score", "3.00", "2nd of 2"]
      expect tab.texts(css(".verdict")) == [verdict]
      expect tab.texts(css(".left-out strong"))
        == ["New phone", "Plan change", "Setup help", "Repair", "Billing dispute", "Cancellation"]
    }
  })
}

test "only the managers and that clerk are told of a set-aside month" with test_tabs {
  play(() => {
    work_a_quarter(has_e: true)
    office = signed_in("A").open_tab("/standings?quarter=2028-Q1")
    expect office.texts(css(".raw-order li")) == ["1 E 4.00", "1 C 4.00", "3 D 3.20"]
    expect office.texts(css(".mixes dt")) == ["E", "C", "D", "Store's mix"]
    own = signed_in("E").open_tab("/results?quarter=2028-Q1")
    expect own.is_visible("30 visits, 30 rated")
    for tab in [office, own] {
      expect tab.texts(css(".uncounted li"))
        == ["January 2028 isn't counted for E, who was set aside: Training"]
    }

    colleagues = signed_in("C").open_tab("/results?quarter=2028-Q1")
    expect colleagues.is_visible("3rd of 3") and colleagues.count(css(".uncounted")) == 0
    own.click("한국어")
    expect own.is_visible("2028년 1분기") and own.has_text(css(".uncounted"), "E 님의 2028년 1월")
  })
}

test "one steps through quarters as far as this one, and back to months" with test_tabs {
  play(() => {
    wait_until("02-10T12:00")
    path = each("/standings", "/results")
    tab = signed_in("manager").open_tab(path)
    tab.click("Quarter")
    expect tab.is_visible("Q1 2028") and tab.is_disabled("Next quarter")
    tab.click("Previous quarter")
    expect tab.address() == "{path}?quarter=2027-Q4" and tab.has_text(css("main"), "30 ratings")
    tab.click("Month")
    expect tab.address() == "{path}?month=2027-12" and tab.is_visible("December 2027")
    tab.click("Quarter")
    tab.click("Next quarter")
    tab.click("Month")
    expect tab.is_visible("February 2028") and tab.is_disabled("Next month")
    tab.visit("/visits")
    expect tab.is_visible("February 2028") and not tab.is_visible("Quarter")
  })
}

test "an address with both periods shows the quarter, and one that's impossible this month"
    with test_tabs {
  play(() => {
    wait_until("05-10T12:00")
    tab = signed_in("manager").open_tab("/account")
    for (address, shown) in [
      ("/standings?month=2028-05&quarter=2028-Q1", "Q1 2028"),
      ("/results?month=2028-05&quarter=2028-Q1", "Q1 2028"),
      ("/standings?month=2028-13", "May 2028"),
      ("/standings?quarter=2028-Q5", "May 2028"),
    ] {
      tab.visit(address)
      expect tab.texts(css(".period strong")) == [shown]
    }
  })
}
