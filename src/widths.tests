// The screens stay within the window, however long the text that people have entered.
import calls { Edit, Seen }
import test_tabs { css }
import server/scenarios { anonymous }
import ../share/purposes { Purpose }
import ./corrections
import ./main { play }
import ./people
import ./scenes {
  confirming, giving, hired, invited, past_month, serve, setting_aside, signed_in, work,
}
import ./standings

with scenarios

test "the longest name, reason and comment fit on every screen that shows them" with test_tabs {
  set_time_limit(120s)
  play(() => {
    (language, letter) = each(("ko", "가"), ("en", "W"))
    ((ann, ann_id), (bo, bo_id)) = (invited("Ann"), invited("Bo", :manager))
    manager = signed_in("manager")
    for (id, name) in [(ann_id, "Ann"), (bo_id, "Bo")] {
      _ = manager.send(Server.people.rename(id, Edit.of(name, letter.repeat(100))))
    }

    month = manager.send(Server.standings.this_month())
    manager.send(setting_aside(bo_id, month, letter.repeat(200)))
    work(ann, :repair, "3333333333")
    (visit_id, shown) = serve(bo, :new_phone)
    anonymous().send(giving(shown, 1, letter.repeat(500)))
    (removed_id, _) = serve(ann, :repair)
    bo.send(Server.corrections.remove(removed_id, Seen.of(Purpose.repair)))

    bo.send(confirming(past_month))

    office = manager.open_tab("/account?lang={language}")
    var too_wide = List<Text>()
    paths: List<Text> = [
      "/visits", "/visits/{visit_id}", "/visits/{removed_id}", "/people",
      "/standings", "/standings/{ann_id}", "/standings/{bo_id}",
      "/standings?quarter=2027-Q1", "/standings/{bo_id}?quarter=2027-Q1",
      "/standings?month=2027-01", "/standings?month=2027-02",
    ]
    for path in paths {
      office.visit(path)
      for width in [390, 1280] {
        office.resize(width, 800)
        boxes = office.bounding_boxes(css("main, table"))
        if office.overflows_horizontally(css("html")) or boxes.any(it => it.width > F64(width)) {
          too_wide.push("{path} at {width}")
        }
      }
    }

    expect too_wide == []
  })
}

test "a Korean comment with no spaces wraps in the log" with test_tabs {
  play(() => {
    anonymous().send(giving(serve(hired("Ann"), :repair).1, 1, "너무오래기다렸어요".repeat(50)))
    office = signed_in("manager").open_tab("/visits?lang=ko")
    office.resize(1280, 800)
    expect office.bounding_box(css(".log table")).width <= 1280.0
  })
}
