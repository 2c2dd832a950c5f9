// Switching between Korean and English. refusals.tests checks the language of refusals.
import calls { Seen }
import test_tabs { BrowserTab, css }
import web
import server/scenarios { anonymous, wait }
import ../share/purposes { Purpose }
import ./corrections
import ./main { play }
import ./scenes { giving, hired, serve, signed_in, table_rows, work_a_busy_january }

with scenarios

test "switching language changes nothing else in the address" with test_tabs {
  play(() => {
    // One of these is in each of the two layouts.
    path = each("/standings", "/reset")
    (query, fragment) = (each("", "?month=2027-01"), each("", "#m06.a-b_c"))
    tab = signed_in("manager").open_tab("{path}{query}{fragment}")
    for (link, language) in [("한국어", "ko"), ("English", "en")] {
      tab.click(link)
      address = tab.address()
      (before_fragment, kept) = address.cut('#')
      pairs = web.query_pairs(before_fragment)
      expect address.starts_with("{path}?") and (kept else "") == (fragment.cut('#').1 else "")
      expect pairs.filter(it => it.0 == "lang").map(it => it.1) == [language]
      expect pairs.filter(it => it.0 != "lang") == web.query_pairs(query)
    }
  })
}

// ## In the log

// Returns each choice in the filter's menu that's open, with its number of visits.
fn choices_on(tab: BrowserTab) -> List<Text> { tab.texts(css("label:has([type=checkbox])")) }

fn chosen_on(tab: BrowserTab) -> List<Text> { tab.texts(css("label:has(input:checked)")) }

test "a filtered log keeps its visits and its filters in the other language" with test_tabs {
  set_time_limit(120s)
  play(() => {
    work_a_busy_january()
    office = signed_in("A").open_tab("/visits")
    for target in ["Filter by Purpose", "Billing dispute", "Next page", "한국어"] {
      office.click(target)
    }

    expect office.is_visible("30건 중 26–30")
    office.click("목적 필터 (1)")
    expect choices_on(office) == ["요금 이의 30", "휴대폰 구매 45"]
    expect chosen_on(office) == ["요금 이의 30"]

    for target in ["평가 필터", "별 2개", "English"] { office.click(target) }
    expect table_rows(office, ".log")
      == List.filled(6, Text("Jan 10, 12:00 PM | C | Billing dispute | ★★☆☆☆ | "))
    for (filter, choice) in [("Purpose", "Billing dispute 6"), ("Rating", "2 stars 6")] {
      office.click("Filter by {filter} (1)")
      expect chosen_on(office) == [choice]
    }
  })
}

// Records a visit of each purpose, with each kind of outcome, and returns their ids.
fn one_of_each() -> List<Text> {
  (ann, bo) = (hired("Ann"), hired("Bo"))
  var ids = List<Text>()
  for stars, purpose in Purpose.all {
    (id, shown) = serve(ann, purpose)
    if stars > 0 { anonymous().send(giving(shown, stars)) }
    ids.push(id)
  }

  ids.push(serve(bo, :repair).0)
  signed_in("manager").send(Server.corrections.remove(ids[6], Seen.of(Purpose.repair)))
  ids
}

fn listed_on(tab: BrowserTab, ids: [Text]) -> List<Text> {
  ids.filter(id => tab.count(css("a[href='/visits/{id}']")) == 1)
}

// This finds the filters and their choices by itself, so it covers any that are added later.
test "no choice in any filter means other visits in the other language" with test_tabs {
  set_time_limit(120s)
  play(() => {
    ids = one_of_each()
    (language, away, back) = each(("en", "한국어", "English"), ("ko", "English", "한국어"))
    office = signed_in("manager").open_tab("/visits?lang={language}")
    var tried = 0
    for filter in office.texts(css("button[popovertarget][aria-label]")) {
      menu = css("button[popovertarget]", showing: filter)
      office.click(menu)
      choices = choices_on(office)
      office.press("escape")
      for choice in choices {
        for target in [menu, css("label", text: choice)] { office.click(target) }
        shown = listed_on(office, ids)
        office.click(away)
        expect listed_on(office, ids) == shown and 0 < shown.size < ids.size
        for target in [back, menu] { office.click(target) }
        expect choices_on(office) == choices and chosen_on(office) == [choice]
        office.click(css("label", text: choice))
        office.press("escape")
        tried += 1
      }
    }

    expect tried == 2 + 6 + 7
  })
}

test "a search stays as it was typed, and goes by the language that's showing" with test_tabs {
  play(() => {
    ids = one_of_each()
    office = signed_in("manager").open_tab("/visits")
    (typed, in_english, in_korean) = each(("billing", 1, 0), ("요금 이의", 0, 1), ("star", 5, 0))
    office.type("Search", typed)
    wait(1s)
    expect listed_on(office, ids).size == in_english
    office.click("한국어")
    expect office.value("검색") == typed and listed_on(office, ids).size == in_korean
  })
}
