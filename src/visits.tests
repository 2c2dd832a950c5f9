import test_tabs { css }
import server/scenarios { anonymous, kill, start, wait }
import ./main { play }
import ./people { hired }

with scenarios

test "the counter lists a clerk's own visits of today, newest first" with test_tabs {
  play(() => {
    (ann, bo) = (hired("ann"), hired("bo"))
    _ = bo.send(Server.visits.record(:cancellation))
    tab = ann.open_tab("/counter")
    expect tab.is_visible("No customers yet today.")
    for purpose in ["Repair", "New phone"] {
      tab.click(purpose)
      tab.click("Next customer")
    }

    expect tab.is_visible("2 visits today")
    expect tab.texts(css(".today .purpose")) == ["New phone", "Repair"]
    expect tab.texts(css(".today time")) == ["6:00 PM", "6:00 PM"]
  })
}

test "today ends at midnight in Korea" {
  play(() => {
    ann = hired("ann")
    _ = ann.send(Server.visits.record(:repair))
    wait(5h + 55m)  // A scene starts at 18:00 there.
    expect ann.send(Server.visits.today()).size == 1
    wait(10m)
    expect ann.send(Server.visits.today()).is_empty()
  })
}

test "a visit is recorded once, whatever the network does" with test_tabs {
  play(() => {
    ann = hired("ann")
    tab = ann.open_tab("/counter")
    tab.set_network(each(:lost_request(1), :lost_reply(1), :repeat(5s)))
    tab.click("Repair")
    wait(45s)
    expect ann.send(Server.visits.today()).size == 1
  })
}

test "a visit is recorded once, even if it's sent again after the server is killed" {
  play(() => {
    ann = hired("ann")
    same_call = ann.with_header("idempotency-key", "k1")
    id = same_call.send(Server.visits.record(:repair))
    kill()
    start([])
    expect same_call.send(Server.visits.record(:repair)) == id
    expect ann.send(Server.visits.today()).size == 1
  })
}

test "a stranger can't record a visit" {
  play(() => {
    expect anonymous().send(Server.visits.record(:repair)) fails e and e.kind is :signed_out
  })
}
