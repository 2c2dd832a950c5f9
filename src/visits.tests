import calls { Edit, Seen }
import test_tabs { BrowserTab, css }
import server/scenarios { anonymous, kill, start, wait }
import ./corrections
import ./main { play }
import ./people
import ./scenes {
  confirming, giving, hired, invited, past_month, serve, setting_aside, signed_in, table_rows, work,
  work_a_busy_january,
}
import ./standings

with scenarios

test "the counter lists a clerk's own visits of today, newest first" with test_tabs {
  play(() => {
    (ann, bo) = (hired("ann"), hired("bo"))
    _ = bo.send(Server.visits.record(:cancellation))
    tab = ann.open_tab("/counter")
    expect tab.is_visible("No customers yet today.")
    for purpose in ["Repair", "New phone"] {
      tab.click(purpose)
      tab.click("Next customer")
    }

    expect signed_in("manager").send(Server.visits.today()).is_empty()
    expect tab.is_visible("2 visits today")
    expect tab.texts(css(".today .purpose")) == ["New phone", "Repair"]
    expect tab.texts(css(".today time")) == ["6:00 PM", "6:00 PM"]
  })
}

test "today ends at midnight in Korea" {
  play(() => {
    ann = hired("ann")
    _ = ann.send(Server.visits.record(:repair))
    wait(5h + 55m)  // A scene starts at 18:00 there.
    expect ann.send(Server.visits.today()).size == 1
    wait(10m)
    expect ann.send(Server.visits.today()).is_empty()
  })
}

test "a visit is recorded once, whatever the network does" with test_tabs {
  play(() => {
    ann = hired("ann")
    tab = ann.open_tab("/counter")
    tab.set_network(each(:lost_request(1), :lost_reply(1), :repeat(5s)))
    tab.click("Repair")
    wait(45s)
    expect ann.send(Server.visits.today()).size == 1
  })
}

test "a visit is recorded once, even if it's sent again after the server is killed" {
  play(() => {
    ann = hired("ann")
    same_call = ann.with_header("idempotency-key", "k1")
    id = same_call.send(Server.visits.record(:repair))
    kill()
    start([])
    expect same_call.send(Server.visits.record(:repair)) == id
    expect ann.send(Server.visits.today()).size == 1
  })
}

test "a stranger can't record a visit" {
  play(() => {
    expect anonymous().send(Server.visits.record(:repair)) fails e and e.kind is :signed_out
  })
}

test "the log has everyone's visits for a manager, and their own for a clerk" with test_tabs {
  play(() => {
    (ann, bo) = (hired("Ann"), hired("Bo"))
    anonymous().send(giving(serve(ann, :new_phone).1, 2, "Slow"))
    ann.send(
      Server.corrections.change_purpose(
        serve(ann, :repair).0,
        Seen.of(Purpose.repair),
        :cancellation,
      )
    )
    wait(80h)
    _ = serve(bo, :repair)

    office = signed_in("manager").open_tab("/visits")
    expect table_rows(office, ".log") == [
      "Mar 5, 2:00 AM | Bo | Repair | Waiting | ",
      "Mar 1, 6:00 PM | Ann | Cancellation First recorded as: Repair | Not rated | ",
      "Mar 1, 6:00 PM | Ann | New phone | ★★☆☆☆ | Slow",
    ]
    office.type("Search", "slow")
    wait(1s)
    expect office.texts(css(".log .purpose")) == ["New phone"]
    office.visit("/visits?month=2027-02")
    expect office.is_visible("No visits were recorded in this month.")
    expect table_rows(bo.open_tab("/visits"), ".log") == ["Mar 5, 2:00 AM | Repair | Waiting | "]
  })
}

test "a Korean comment with no spaces wraps in the log" with test_tabs {
  play(() => {
    anonymous().send(giving(serve(hired("Ann"), :repair).1, 1, "너무오래기다렸어요".repeat(50)))
    office = signed_in("manager").open_tab("/visits?lang=ko")
    office.resize(1280, 800)
    expect office.bounding_box(css(".log table")).width <= 1280.0
  })
}

test "the longest name, reason and comment fit on every screen that shows them" with test_tabs {
  set_time_limit(120s)
  play(() => {
    (language, letter) = each(("ko", "가"), ("en", "W"))
    ((ann, ann_id), (bo, bo_id)) = (invited("Ann"), invited("Bo", :manager))
    manager = signed_in("manager")
    for (id, name) in [(ann_id, "Ann"), (bo_id, "Bo")] {
      _ = manager.send(Server.people.rename(id, Edit.of(name, letter.repeat(100))))
    }

    month = manager.send(Server.standings.this_month())
    manager.send(setting_aside(bo_id, month, letter.repeat(200)))
    work(ann, :repair, "3333333333")
    (visit_id, shown) = serve(bo, :new_phone)
    anonymous().send(giving(shown, 1, letter.repeat(500)))
    (removed_id, _) = serve(ann, :repair)
    bo.send(Server.corrections.remove(removed_id, Seen.of(Purpose.repair)))

    bo.send(confirming(past_month))

    office = manager.open_tab("/account?lang={language}")
    var too_wide = List<Text>()
    paths: List<Text> = [
      "/visits", "/visits/{visit_id}", "/visits/{removed_id}", "/people",
      "/standings", "/standings/{ann_id}", "/standings/{bo_id}",
      "/standings?quarter=2027-Q1", "/standings/{bo_id}?quarter=2027-Q1",
      "/standings?month=2027-01", "/standings?month=2027-02",
    ]
    for path in paths {
      office.visit(path)
      for width in [390, 1280] {
        office.resize(width, 800)
        boxes = office.bounding_boxes(css("main, table"))
        if office.overflows_horizontally(css("html")) or boxes.any(it => it.width > F64(width)) {
          too_wide.push("{path} at {width}")
        }
      }
    }

    expect too_wide == []
  })
}

// ## Switching language in the log

// Returns each choice in the filter's menu that's open, with its number of visits.
fn choices_on(tab: BrowserTab) -> List<Text> { tab.texts(css("label:has([type=checkbox])")) }

fn chosen_on(tab: BrowserTab) -> List<Text> { tab.texts(css("label:has(input:checked)")) }

test "a filtered log keeps its visits and its filters in the other language" with test_tabs {
  set_time_limit(120s)
  play(() => {
    work_a_busy_january()
    office = signed_in("A").open_tab("/visits")
    for target in ["Filter by Purpose", "Billing dispute", "Next page", "한국어"] {
      office.click(target)
    }

    expect office.is_visible("30건 중 26–30")
    office.click("목적 필터 (1)")
    expect choices_on(office) == ["요금 이의 30", "휴대폰 구매 45"]
    expect chosen_on(office) == ["요금 이의 30"]

    for target in ["평가 필터", "별 2개", "English"] { office.click(target) }
    expect table_rows(office, ".log")
      == List.filled(6, Text("Jan 10, 12:00 PM | C | Billing dispute | ★★☆☆☆ | "))
    for (filter, choice) in [("Purpose", "Billing dispute 6"), ("Rating", "2 stars 6")] {
      office.click("Filter by {filter} (1)")
      expect chosen_on(office) == [choice]
    }
  })
}

// Records a visit of each purpose, with each kind of outcome, and returns their ids.
fn one_of_each() -> List<Text> {
  (ann, bo) = (hired("Ann"), hired("Bo"))
  var ids = List<Text>()
  for stars, purpose in Purpose.all {
    (id, shown) = serve(ann, purpose)
    if stars > 0 { anonymous().send(giving(shown, stars)) }
    ids.push(id)
  }

  ids.push(serve(bo, :repair).0)
  signed_in("manager").send(Server.corrections.remove(ids[6], Seen.of(Purpose.repair)))
  ids
}

fn listed_on(tab: BrowserTab, ids: [Text]) -> List<Text> {
  ids.filter(id => tab.count(css("a[href='/visits/{id}']")) == 1)
}

// This finds the filters and their choices by itself, so it covers any that are added later.
test "no choice in any filter means other visits in the other language" with test_tabs {
  set_time_limit(120s)
  play(() => {
    ids = one_of_each()
    (language, away, back) = each(("en", "한국어", "English"), ("ko", "English", "한국어"))
    office = signed_in("manager").open_tab("/visits?lang={language}")
    var tried = 0
    for filter in office.texts(css("button[popovertarget][aria-label]")) {
      menu = css("button[popovertarget]", showing: filter)
      office.click(menu)
      choices = choices_on(office)
      office.press("escape")
      for choice in choices {
        for target in [menu, css("label", text: choice)] { office.click(target) }
        shown = listed_on(office, ids)
        office.click(away)
        expect listed_on(office, ids) == shown and 0 < shown.size < ids.size
        for target in [back, menu] { office.click(target) }
        expect choices_on(office) == choices and chosen_on(office) == [choice]
        office.click(css("label", text: choice))
        office.press("escape")
        tried += 1
      }
    }

    expect tried == 2 + 6 + 7
  })
}

test "a search stays as it was typed, and goes by the language that's showing" with test_tabs {
  play(() => {
    ids = one_of_each()
    office = signed_in("manager").open_tab("/visits")
    (typed, in_english, in_korean) = each(("billing", 1, 0), ("요금 이의", 0, 1), ("star", 5, 0))
    office.type("Search", typed)
    wait(1s)
    expect listed_on(office, ids).size == in_english
    office.click("한국어")
    expect office.value("검색") == typed and listed_on(office, ids).size == in_korean
  })
}
