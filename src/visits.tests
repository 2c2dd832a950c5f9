import calls { Seen }
import test_tabs { css }
import server/scenarios { anonymous, kill, start, wait }
import ./corrections
import ./main { play }
import ./scenes { giving, hire_everyone, hired, serve, signed_in, table_rows, wait_until }

with scenarios

test "the counter lists a clerk's own visits of today, newest first" with test_tabs {
  play(() => {
    (ann, bo) = (hired("ann"), hired("bo"))
    _ = bo.send(Server.visits.record(:cancellation))
    tab = ann.open_tab("/counter")
    expect tab.is_visible("No customers yet today.")
    for purpose in ["Repair", "New phone"] {
      tab.click(purpose)
      tab.click("Next customer")
    }

    expect signed_in("manager").send(Server.visits.today()).is_empty()
    expect tab.is_visible("2 visits today")
    expect tab.texts(css(".today .purpose")) == ["New phone", "Repair"]
    expect tab.texts(css(".today time")) == ["6:00 PM", "6:00 PM"]
  })
}

test "today ends at midnight in Korea" {
  play(() => {
    ann = hired("ann")
    _ = ann.send(Server.visits.record(:repair))
    wait(5h + 55m)  // A scene starts at 18:00 there.
    expect ann.send(Server.visits.today()).size == 1
    wait(10m)
    expect ann.send(Server.visits.today()).is_empty()
  })
}

test "a visit is recorded once, whatever the network does" with test_tabs {
  play(() => {
    ann = hired("ann")
    tab = ann.open_tab("/counter")
    tab.set_network(each(:lost_request(1), :lost_reply(1), :repeat(5s)))
    tab.click("Repair")
    wait(45s)
    expect ann.send(Server.visits.today()).size == 1
  })
}

test "a visit is recorded once, even if it's sent again after the server is killed" {
  play(() => {
    ann = hired("ann")
    same_call = ann.with_header("idempotency-key", "k1")
    id = same_call.send(Server.visits.record(:repair))
    kill()
    start([])
    expect same_call.send(Server.visits.record(:repair)) == id
    expect ann.send(Server.visits.today()).size == 1
  })
}

test "a stranger can't record a visit" {
  play(() => {
    expect anonymous().send(Server.visits.record(:repair)) fails e and e.kind is :signed_out
  })
}

test "a visit's page offers its code and its changes for 72 hours, and then says why not"
    with test_tabs {
  play(() => {
    hire_everyone()
    wait_until("01-10T12:00")
    (id, shown) = serve(signed_in("C"), :repair)

    wait_until("01-13T11:59")
    (own, office) =
      (signed_in("C").open_tab("/visits/{id}"), signed_in("A").open_tab("/visits/{id}"))
    expect own.texts(css(".code")) == [shown.code] and not own.is_visible("Remove this visit")
    expect own.is_visible("If there was no such visit, ask a manager to remove it.")
    expect office.count(css(".qr, .code")) == 0 and office.is_visible("Remove this visit")
    expect office.is_visible(
      "The customer hasn't rated this visit yet. Only its clerk can see the code."
    )

    wait_until("01-13T12:01")
    for tab in [own, office] {
      tab.reload()
      expect tab.is_visible("The customer didn't rate this visit within three days.")
      expect tab.is_visible("After three days, nobody can change a visit's purpose.")
      expect tab.count(css(".qr, .code, main button")) == 0
    }
  })
}

test "the log has everyone's visits for a manager, and their own for a clerk" with test_tabs {
  play(() => {
    (ann, bo) = (hired("Ann"), hired("Bo"))
    anonymous().send(giving(serve(ann, :new_phone).1, 2, "Slow"))
    ann.send(
      Server.corrections.change_purpose(
        serve(ann, :repair).0,
        Seen.of(Purpose.repair),
        :cancellation,
      )
    )
    wait(80h)
    _ = serve(bo, :repair)

    office = signed_in("manager").open_tab("/visits")
    expect table_rows(office, ".log") == [
      "Mar 5, 2:00 AM | Bo | Repair | Waiting | ",
      "Mar 1, 6:00 PM | Ann | Cancellation First recorded as: Repair | Not rated | ",
      "Mar 1, 6:00 PM | Ann | New phone | ★★☆☆☆ | Slow",
    ]
    office.type("Search", "slow")
    wait(1s)
    expect office.texts(css(".log .purpose")) == ["New phone"]
    office.visit("/visits?month=2027-02")
    expect office.is_visible("No visits were recorded in this month.")
    expect table_rows(bo.open_tab("/visits"), ".log") == ["Mar 5, 2:00 AM | Repair | Waiting | "]
  })
}
