import tasks
import test_tabs { BrowserTab, css, open_tab }
import server/scenarios { TestClient, anonymous, becomes_true, kill, start, wait }
import ./main { play }
import ./ratings { Ticket }
import ./scenes { giving, hired, invited, serve, signed_in, summary, table_rows, work }
import ./standings
import ./visits

with scenarios

const too_late = "The customer has rated this visit, so it can't be changed."
const is_removed = "This visit has been removed, so it can't be changed."

fn repair_to_dispute(id: Str) -> calls.ExportCall<()> {
  Server.corrections.change_purpose(id, Seen.of(Purpose.repair), :billing_dispute)
}

fn removing(id: Str) -> calls.ExportCall<()> {
  Server.corrections.remove(id, Seen.of(Purpose.repair))
}

test "a clerk corrects a purpose twice, and the first one still shows" with test_tabs {
  play(() => {
    tab = hired("ann").open_tab("/counter")
    tab.click("Repair")
    for purpose in ["Plan change", "Cancellation"] {
      tab.click(purpose)
      tab.click("Change it")
    }

    expect tab.texts(css("h1")) == ["Cancellation"]
    expect tab.is_visible("First recorded as: Repair") and not tab.is_visible("Remove this visit")
  })
}

test "nobody can change or remove a rated visit, even after a restart" {
  play(() => {
    (ann, manager) = (hired("ann"), signed_in("manager"))
    (id, shown) = serve(ann, :repair)
    anonymous().send(giving(shown, 1))
    kill()
    start([])
    expect ann.send(repair_to_dispute(id)) fails e and e.message == too_late
    expect manager.send(repair_to_dispute(id)) fails e and e.message == too_late
    expect manager.send(removing(id)) fails e and e.message == too_late
    expect ann.send(Server.visits.details(id)).visit.purpose is :repair
  })
}

test "a clerk whose change is overtaken by the rating is told so" with test_tabs {
  play(() => {
    ann = hired("ann")
    (id, shown) = serve(ann, :repair)
    tab = ann.open_tab("/visits/{id}")
    tab.click("Billing dispute")
    tab.set_network(:late_request(2s))
    tab.click("Change it")
    anonymous().send(giving(shown, 1))
    wait(5s)
    expect tab.has_text(css("body"), too_late) and tab.is_visible("The purpose is locked")
    expect tab.texts(css("h1")) == ["Repair"] and not tab.is_visible("Billing dispute")
  })
}

test "a customer is shown a purpose that changed while they were rating" with test_tabs {
  play(() => {
    ann = hired("ann")
    (id, shown) = serve(ann, :repair)
    phone = open_tab("/rate/{shown.code}", browser: "phone")
    phone.click("2 stars")
    ann.send(repair_to_dispute(id))
    phone.click("Send rating")
    expect phone.has_text(css("body"), "changed since") and phone.is_visible("Billing dispute")
    expect ann.send(Server.visits.details(id)).visit.status is :open
    wait(1s)
    phone.click("Send rating")
    expect ann.send(Server.visits.details(id)).visit.stars == 2
  })
}

test "when a rating and a change race, just one of them wins" {
  play(() => {
    ann = hired("ann")
    (id, shown) = serve(ann, :repair)
    replies = simulate(only: [], () => tasks.map_index(2, i => {
      if i == 0 {
        ann.post_call(repair_to_dispute(id))
      } else {
        anonymous().post_call(giving(shown, 1))
      }
    }))

    expect replies.count(reply => reply.status() == 200) == 1
    visit = ann.send(Server.visits.details(id)).visit
    expect (visit.purpose, visit.status) is (:repair, :rated) | (:billing_dispute, :open)
  })
}

test "when a rating and a removal race, just one of them wins" {
  play(() => {
    (manager, (id, shown)) = (signed_in("manager"), serve(hired("ann"), :repair))
    replies = simulate(only: [], () => tasks.map_index(2, i => {
      if i == 0 { manager.post_call(removing(id)) } else { anonymous().post_call(giving(shown, 1)) }
    }))

    expect replies.count(reply => reply.status() == 200) == 1
    kept = manager.send(Server.visits.log(none)).visits.map(visit => (visit.status, visit.stars))
    expect kept == if replies[0].status() == 200 { [(:removed, none)] } else { [(:rated, some(1))] }
  })
}

test "a change is refused from a colleague, from a screen that's behind, and after three days" {
  play(() => {
    (ann, bo, manager) = (hired("ann"), hired("bo"), signed_in("manager"))
    (first, second) = (serve(ann, :repair).0, serve(ann, :repair).0)
    expect bo.send(repair_to_dispute(first)) fails e and e.kind is :not_found
    manager.send(repair_to_dispute(first))
    expect ann.send(repair_to_dispute(first)) fails e and e.code == "changed_elsewhere"
    expect manager.send(removing(first)) fails e and e.code == "changed_elsewhere"
    wait(72h)
    expect ann.send(repair_to_dispute(second)) fails e and e.message.contains("over three days old")
    expect manager.send(removing(second)) fails e and e.message.contains("over three days old")
  })
}

test "only a manager can remove a visit, which ends its code" with test_tabs {
  play(() => {
    ann = hired("ann")
    (id, shown) = serve(ann, :repair)
    expect ann.send(removing(id)) fails e and e.kind is :forbidden
    tab = signed_in("manager").open_tab("/visits/{id}")
    tab.click("Remove this visit")
    tab.click("Remove")
    expect tab.address() == "/counter" and ann.send(Server.visits.today()).is_empty()
    expect anonymous().send(giving(shown, 1)) fails e and e.kind is :not_found
  })
}

// ## Removed visits

test "a manager can't remove their own unhappy customer's visit unseen" with test_tabs {
  play(() => {
    (a, b) = (signed_in("manager"), invited("b", :manager).0)
    (id, _) = serve(a, :billing_dispute)
    a.send(Server.corrections.remove(id, Seen.of(Purpose.billing_dispute)))
    expect b.send(Server.visits.log(none)).visits.map(visit => visit.id) == [id]
    expect b.open_tab("/visits/{id}").is_visible("Removed")
  })
}

test "a removed visit stays on show to the managers, and is gone for everyone else" with test_tabs {
  play(() => {
    (a, b, c) = (invited("A", :manager).0, invited("B", :manager).0, hired("C"))
    wait(20h)  // It's now 14:00 in Korea.
    (id, shown) = serve(a, :billing_dispute)
    (colleagues_id, _) = serve(hired("D"), :repair)
    phone = open_tab("/rate/{shown.code}", browser: "phone")
    phone.click("1 star")
    wait(5m)
    seen = Seen.of(Purpose.billing_dispute)
    a.send(Server.corrections.remove(id, seen))
    phone.click("Send rating")
    expect phone.has_text(css("body"), "No visit has") and not phone.is_visible("Thank you")

    later = each(0s, 96h)
    if each(false, true) {
      kill()
      start([])
    }

    wait(later)
    customer = anonymous()
    expect customer.send(Server.ratings.look_up(shown.code)) is :unknown
    expect customer.post_call(giving(shown, 1)).body
      == customer.post_call(giving(Ticket { ..shown, code: "222-222-222" }, 1)).body

    for manager in [a, b] {
      tab = manager.open_tab("/visits")
      expect table_rows(tab, ".log")[1]
        == "Mar 2, 2:00 PM | A | Billing dispute | Removed By A on Mar 2, 2:05 PM | "
      tab.visit("/visits/{id}")
      expect tab.texts(css("hgroup > *")) == ["Billing dispute", "A · Mar 2, 2:00 PM"]
      expect tab.texts(css(".slip > *"))[..2] == ["Removed", "By A on Mar 2, 2:05 PM"]
      expect tab.count(css(".qr, .code, main button")) == 0
      expect manager.send(Server.visits.details(id)).code is none
      expect manager.send(Server.corrections.remove(id, seen)) fails e and e.message == is_removed
      expect manager.send(Server.corrections.change_purpose(id, seen, :repair)) fails e
        and e.message == is_removed
    }

    expect a.send(Server.visits.today()).is_empty()
    expect a.send(Server.standings.everyone(none)).report.clerks.map(clerk => clerk.name) == ["D"]
    expect c.send(Server.visits.log(none)).visits.is_empty()
    expect c.send(Server.visits.details(id)) fails e and e.kind is :not_found
    expect c.post_call(Server.visits.details(id)).body
      == c.post_call(Server.visits.details(colleagues_id)).body
    expect c.send(repair_to_dispute(id)) fails e and e.kind is :not_found
  })
}

test "removed visits count for nothing, and the log finds them as removed" with test_tabs {
  play(() => {
    (a, c, d) = (invited("A", :manager).0, hired("C"), hired("D"))
    work(c, :new_phone, "55555555")
    work(c, :billing_dispute, "22")
    work(d, :new_phone, "55")
    work(d, :billing_dispute, "33333333")
    as_worked: List<Text> = ["C 10/10 440 #1 350 #2", "D 10/10 340 #2 400 #1"]
    expect summary() == as_worked
    made_up = List.filled_by(5, _ => serve(c, :new_phone).0)
    expect summary() == ["C 10/15 440 #1 380 #2", "D 10/10 340 #2 420 #1"]
    for id in made_up {
      a.send(Server.corrections.remove(id, Seen.of(Purpose.new_phone)))
    }

    expect summary() == as_worked
    expect table_rows(d.open_tab("/visits"), ".log").size == 10

    tab = c.open_tab("/results")
    expect tab.is_visible("10 visits, 10 rated")
    tab.visit("/counter")
    expect tab.is_visible("10 visits today")
    tab.visit("/visits/{made_up[0]}")
    expect tab.is_visible("By A on Mar 1, 6:00 PM") and tab.count(css(".code, main button")) == 0

    tab.visit("/visits")
    expect table_rows(tab, ".log").size == 15
    removed = List.filled(5, Text("Mar 1, 6:00 PM | New phone | Removed By A on Mar 1, 6:00 PM | "))
    tab.type("Search", "removed")
    wait(1s)
    expect table_rows(tab, ".log") == removed
    tab.type("Search", "no rating")
    wait(1s)
    expect tab.is_visible("No results")

    tab.visit("/visits")
    tab.click("Filter by Rating")
    tab.click("Removed")
    expect table_rows(tab, ".log") == removed
  })
}

test "a removed visit is marked in Korean too" with test_tabs {
  play(() => {
    (ann, manager) = (hired("ann"), signed_in("manager"))
    (id, _) = serve(ann, :repair)
    manager.send(removing(id))
    tab = ann.open_tab(each("/visits?lang=ko", "/visits/{id}?lang=ko"))
    expect tab.is_visible("삭제됨") and tab.has_text(css("main"), "6:00에 Manager 님이 삭제")
  })
}

// ## Asking first

// Touches whatever is at this point of the window.
fn tap_at(tab: BrowserTab, x: F64, y: F64) {
  tab.finger_down(css("html"), x, y)
  tab.finger_up()
}

fn purposes_of(clerk: TestClient) -> List<(Purpose, Purpose?)> {
  clerk.send(Server.visits.log(none)).visits.map(visit => (visit.purpose, visit.corrected_from))
}

test "a second tap on a tile, just as its slip appears, leaves the purpose alone" with test_tabs {
  play(() => {
    c = hired("C")
    tab = c.open_tab("/counter")
    tab.resize(1024, 768)
    tile = tab.bounding_box("Cancellation")
    tab.set_network(:late_reply(600ms))
    tap_at(tab, tile.x + 150.0, tile.y + 15.0)
    expect becomes_true(1s, () => tab.is_visible("Wrong purpose?"))
    wait(each(120ms, 1s))
    tap_at(tab, tile.x + 150.0, tile.y + 15.0)
    wait(5s)
    expect purposes_of(c) == [(:cancellation, none)]
  })
}

test "a change names both purposes, and is only made if it's accepted in time" with test_tabs {
  play(() => {
    c = hired("C")
    (id, shown) = serve(c, :cancellation)
    tab = c.open_tab("/visits/{id}")
    tab.click("Cancellation")
    expect tab.count(css("dialog")) == 0

    tab.click("Repair")
    expect tab.is_visible("Change the purpose from Cancellation to Repair?")
    if each(true, false) { tab.click("Keep it") } else { tab.press("escape") }
    expect purposes_of(c) == [(:cancellation, none)]

    tab.click("Repair")
    tab.click("Change it")
    expect purposes_of(c) == [(:repair, some(:cancellation))]

    tab.click("New phone")
    expect tab.is_visible("Change the purpose from Repair to New phone?")
    anonymous().send(giving(Ticket { ..shown, purpose: :repair }, 1))
    wait(each(0s, 5s))  // The screen behind the question may or may not have caught up.
    tab.click("Change it")
    expect tab.has_text(css("body"), too_late)
    expect purposes_of(c) == [(:repair, some(:cancellation))]
  })
}

test "an acceptance is refused if the purpose is no longer the one that it named" with test_tabs {
  play(() => {
    c = hired("C")
    (id, _) = serve(c, :repair)
    tab = c.open_tab("/visits/{id}")
    tab.click("New phone")
    signed_in("manager").send(repair_to_dispute(id))
    wait(each(0s, 5s))
    tab.click("Change it")
    expect tab.has_text(css("body"), "has changed since you saw it")
    expect purposes_of(c) == [(:billing_dispute, some(:repair))]

    wait(1s)
    tab.click("New phone")
    expect tab.is_visible("Change the purpose from Billing dispute to New phone?")
    tab.click("Change it")
    expect purposes_of(c) == [(:new_phone, some(:repair))]
    expect not tab.has_text(css("body"), "has changed since you saw it")
  })
}

test "a double tap doesn't answer its own question, which is in Korean too" with test_tabs {
  play(() => {
    c = hired("C")
    tab = c.open_tab("/visits/{serve(c, :cancellation).0}?lang=ko")
    tab.resize(390, 800)
    tab.double_click("수리")
    expect tab.is_visible("방문 목적을 ‘해지’에서 ‘수리’(으)로 바꿀까요?")
    expect purposes_of(c) == [(:cancellation, none)]
    expect not tab.overflows_horizontally(css("html"))
    tab.click("바꾸기")
    expect purposes_of(c) == [(:repair, some(:cancellation))]
  })
}
