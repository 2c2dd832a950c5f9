import tasks
import test_tabs { css, open_tab }
import server/scenarios { anonymous, kill, start, wait }
import ./account { signed_in }
import ./main { play }
import ./people { hired, invited }
import ./ratings { giving, serve }
import ./visits

with scenarios

const too_late = "The customer has rated this visit, so it can't be changed."

fn repair_to_dispute(id: Str) -> calls.ExportCall<()> {
  Server.corrections.change_purpose(id, Seen.of(Purpose.repair), :billing_dispute)
}

fn removing(id: Str) -> calls.ExportCall<()> {
  Server.corrections.remove(id, Seen.of(Purpose.repair))
}

test "a clerk corrects a purpose twice, and the first one still shows" with test_tabs {
  play(() => {
    tab = hired("ann").open_tab("/counter")
    for purpose in ["Repair", "Plan change", "Cancellation"] { tab.click(purpose) }
    expect tab.texts(css("h1")) == ["Cancellation"]
    expect tab.is_visible("First recorded as: Repair") and not tab.is_visible("Remove this visit")
  })
}

test "nobody can change or remove a rated visit, even after a restart" {
  play(() => {
    (ann, manager) = (hired("ann"), signed_in("manager"))
    (id, shown) = serve(ann, :repair)
    anonymous().send(giving(shown, 1))
    kill()
    start([])
    expect ann.send(repair_to_dispute(id)) fails e and e.message == too_late
    expect manager.send(repair_to_dispute(id)) fails e and e.message == too_late
    expect manager.send(removing(id)) fails e and e.message == too_late
    expect ann.send(Server.visits.details(id)).visit.purpose is :repair
  })
}

test "a clerk whose change is overtaken by the rating is told so" with test_tabs {
  play(() => {
    ann = hired("ann")
    (id, shown) = serve(ann, :repair)
    tab = ann.open_tab("/visits/{id}")
    tab.set_network(:late_request(2s))
    tab.click("Billing dispute")
    anonymous().send(giving(shown, 1))
    wait(5s)
    expect tab.has_text(css("body"), too_late) and tab.is_visible("The purpose is locked")
    expect tab.texts(css("h1")) == ["Repair"] and not tab.is_visible("Billing dispute")
  })
}

test "a customer is shown a purpose that changed while they were rating" with test_tabs {
  play(() => {
    ann = hired("ann")
    (id, shown) = serve(ann, :repair)
    phone = open_tab("/rate/{shown.code}", browser: "phone")
    phone.click("2 stars")
    ann.send(repair_to_dispute(id))
    phone.click("Send rating")
    expect phone.has_text(css("body"), "changed since") and phone.is_visible("Billing dispute")
    expect ann.send(Server.visits.details(id)).visit.status is :open
    wait(1s)
    phone.click("Send rating")
    expect ann.send(Server.visits.details(id)).visit.stars == 2
  })
}

test "when a rating and a change race, just one of them wins" {
  play(() => {
    ann = hired("ann")
    (id, shown) = serve(ann, :repair)
    replies = simulate(only: [], () => tasks.map_index(2, i => {
      if i == 0 {
        ann.post_call(repair_to_dispute(id))
      } else {
        anonymous().post_call(giving(shown, 1))
      }
    }))

    expect replies.count(reply => reply.status() == 200) == 1
    visit = ann.send(Server.visits.details(id)).visit
    expect (visit.purpose, visit.status) is (:repair, :rated) | (:billing_dispute, :open)
  })
}

test "when a rating and a removal race, just one of them wins" {
  play(() => {
    (manager, (id, shown)) = (signed_in("manager"), serve(hired("ann"), :repair))
    replies = simulate(only: [], () => tasks.map_index(2, i => {
      if i == 0 { manager.post_call(removing(id)) } else { anonymous().post_call(giving(shown, 1)) }
    }))

    expect replies.count(reply => reply.status() == 200) == 1
    kept = manager.send(Server.visits.log(none)).visits.map(visit => visit.stars)
    if replies[0].status() == 200 { expect kept.is_empty() } else { expect kept == [some(1)] }
  })
}

test "a change is refused from a colleague, from a screen that's behind, and after three days" {
  play(() => {
    (ann, bo, manager) = (hired("ann"), hired("bo"), signed_in("manager"))
    (first, second) = (serve(ann, :repair).0, serve(ann, :repair).0)
    expect bo.send(repair_to_dispute(first)) fails e and e.kind is :not_found
    manager.send(repair_to_dispute(first))
    expect ann.send(repair_to_dispute(first)) fails e and e.code == "changed_elsewhere"
    expect manager.send(removing(first)) fails e and e.code == "changed_elsewhere"
    wait(72h)
    expect ann.send(repair_to_dispute(second)) fails e and e.message.contains("over three days old")
    expect manager.send(removing(second)) fails e and e.message.contains("over three days old")
  })
}

test "only a manager can remove a visit, which ends its code" with test_tabs {
  play(() => {
    ann = hired("ann")
    (id, shown) = serve(ann, :repair)
    expect ann.send(removing(id)) fails e and e.kind is :forbidden
    tab = signed_in("manager").open_tab("/visits/{id}")
    tab.click("Remove this visit")
    tab.click("Remove")
    expect tab.address() == "/counter" and ann.send(Server.visits.today()).is_empty()
    expect anonymous().send(giving(shown, 1)) fails e and e.kind is :not_found
  })
}

// ## Removed visits

test "a manager can't remove their own unhappy customer's visit unseen" with test_tabs {
  play(() => {
    (a, b) = (signed_in("manager"), invited("b", :manager).0)
    (id, _) = serve(a, :billing_dispute)
    a.send(Server.corrections.remove(id, Seen.of(Purpose.billing_dispute)))
    expect b.send(Server.visits.log(none)).visits.map(visit => visit.id) == [id]
    expect b.open_tab("/visits/{id}").is_visible("Removed")
  })
}
