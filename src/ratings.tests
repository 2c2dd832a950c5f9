import json
import tasks
import test_tabs { css, open_tab }
import server/scenarios { anonymous, becomes_true, checkpoint, wait }
import ../site/src/qr_code
import ./main { play }
import ./scenes { giving, hired, serve, signed_in }
import ./visits

with scenarios

test "a customer types the code from the slip, and the clerk sees their rating" with test_tabs {
  play(() => {
    counter = hired("ann").open_tab("/counter")
    counter.click("Repair")
    phone = open_tab("/", browser: "phone")
    phone.click("Here as a customer? Rate your visit")
    phone.type(
      "The code on your slip",
      counter.texts(css(".code"))[0].lower_ascii().replace("-", " "),
    )
    phone.click("Continue")
    expect phone.is_visible("How did ann do?") and phone.is_visible("Repair")
    phone.click("4 stars")
    phone.type("Anything to add? (optional)", "Quick work")
    phone.click("Send rating")
    expect phone.is_visible("Thank you")
    expect becomes_true(5s, () => counter.is_visible("Quick work"))
    expect counter.texts(css(".stars")) == ["★★★★☆"] and counter.count(css(".code")) == 0
  })
}

test "the slip's QR code is the link that rates its visit" with test_tabs {
  play(() => {
    ann = hired("ann")
    (id, shown) = serve(ann, :repair)
    tab = ann.open_tab("/visits/{id}")
    expected = qr_code.encode("https://page.test/rate/{shown.code}") else never
    for y in 0..expected.width {
      var dark = 0
      for x in 0..expected.width {
        if expected.is_dark(x, y) { dark += 1 }
      }

      expect tab.count(css(".qr rect[y='{y}']")) == dark
    }
  })
}

test "a customer's mistakes are explained, and save nothing" with test_tabs {
  play(() => {
    ann = hired("ann")
    (id, shown) = serve(ann, :repair)
    phone = open_tab("/rate/AAA", browser: "phone")
    expect phone.is_visible("No visit has the code AAA. Check it and try again.")
    phone.visit("/rate/{shown.code}")
    phone.click("Send rating")
    phone.click("1 star")
    phone.type("Anything to add? (optional)", "x".repeat(501))
    phone.click("Send rating")
    expect phone.is_visible("Keep your comment to 500 characters.")
    expect ann.send(Server.visits.details(id)).visit.status is :open
    expect anonymous().send(giving(Ticket { ..shown, code: "AAA" }, 5)) fails e
      and e.message == "No visit has that code."
  })
}

const asks_for_code = "Enter the code that your clerk gave you."

test "a customer who types just a dot is asked for their code" with test_tabs {
  play(() => {
    phone = open_tab("/rate", browser: "phone")
    phone.type("The code on your slip", ".")
    phone.click("Continue")
    expect phone.is_visible(asks_for_code)
  })
}

test "whatever is typed for a code, the customer is told what's wrong with it" with test_tabs {
  set_time_limit(120s)
  play(() => {
    pieces = ["A", "가", " ", ".", "/", "\\", "?", "#", "%", ";"]
    phone = open_tab("/rate", browser: "phone")
    for first in pieces {
      for second in pieces {
        typed: Text = "{first}{second}"
        phone.visit("/rate")
        phone.type("The code on your slip", typed)
        phone.click("Continue")
        expect phone.is_visible(asks_for_code)
          or phone.is_visible("No visit has the code {typed.trim()}. Check it and try again.")
      }
    }
  })
}

test "the server takes 1 to 5 stars and no others, whatever the page allows" {
  play(() => {
    (ann, stars) = (hired("ann"), each(-1, 0, 1, 5, 6))
    (id, shown) = serve(ann, :repair)
    seen = anonymous().post_call(Server.ratings.look_up(shown.code)).json_at("open")
    body = json.merged(json.fill(`{"stars": ?, "comment": ""}`, stars), `{"seen": ` + seen + "}")
    status = anonymous().post("/_calls/ratings/rate", body).status()
    saved = ann.send(Server.visits.details(id)).visit.stars
    if stars is 1..=5 {
      expect status == 200 and saved == stars
    } else {
      expect status == 400 and saved is none
    }
  })
}

test "a customer whose reply is lost is thanked, and not scolded" with test_tabs {
  play(() => {
    phone = open_tab("/rate/{serve(hired("ann"), :repair).1.code}", browser: "phone")
    phone.click("5 stars")
    phone.set_network(each(:lost_request(1), :lost_reply(1)))
    phone.click("Send rating")
    wait(45s)
    expect phone.is_visible("Thank you") and not phone.has_text(css("body"), "already")
  })
}

test "a second rating from a page that's behind is refused, and says so" with test_tabs {
  play(() => {
    ann = hired("ann")
    (id, shown) = serve(ann, :repair)
    phone = open_tab("/rate/{shown.code}", browser: "phone")
    anonymous().send(giving(shown, 2))
    phone.click("5 stars")
    phone.click("Send rating")
    expect phone.has_text(css("body"), "This visit has already been rated.")
    expect ann.send(Server.visits.details(id)).visit.stars == 2
  })
}

test "of five ratings that are sent at once, just one is kept" {
  play(() => {
    ann = hired("ann")
    (id, shown) = serve(ann, :repair)
    replies =
      simulate(only: [], () => tasks.map_index(5, i => anonymous().post_call(giving(shown, i + 1))))
    expect replies.count(reply => reply.status() == 200) == 1
    winner = replies.find_where(reply => reply.status() == 200) else never
    expect ann.send(Server.visits.details(id)).visit.stars == winner + 1
  })
}

test "a rating is saved once, even if the server crashes or its disk fails" {
  play(() => {
    ann = hired("ann")
    (id, shown) = serve(ann, :repair)
    same_call = anonymous().with_header("idempotency-key", "6f1d0c52b7a94e38a1c5d9e07b3f2a64")
    _ = simulate(() => same_call.post_call(giving(shown, 2)))
    same_call.send(giving(shown, 2))
    expect anonymous().send(giving(shown, 5)) fails e
      and e.message == "This visit has already been rated."
    expect ann.send(Server.visits.details(id)).visit.stars == 2
  })
}

test "a code works for 72 hours" with test_tabs {
  play(() => {
    (_, shown) = serve(hired("ann"), :repair)
    wait(71h + 59m)
    phone = open_tab("/rate/{shown.code}", browser: "phone")
    phone.click("5 stars")
    wait(1m)
    phone.click("Send rating")
    expect phone.has_text(css("body"), "It's too late to rate this visit.")
    phone.reload()
    expect phone.is_visible("This code has expired")
  })
}

test "staff can't rate a visit, and only its clerk gets the code" with test_tabs {
  play(() => {
    (ann, bo, manager) = (hired("ann"), hired("bo"), signed_in("manager"))
    (id, shown) = serve(ann, :repair)
    expect manager.send(Server.visits.details(id)).code is none
    expect bo.send(Server.visits.details(id)) fails e and e.kind is :not_found
    expect ann.open_tab("/rate/{shown.code}").is_visible("This page is for customers")
    for staff in [ann, bo, manager] {
      expect staff.send(giving(shown, 5)) fails e and e.message == "Staff can't rate a visit."
    }
  })
}

test "a code can't be made from the id that a manager sees, or found in the log" with test_tabs {
  play(() => {
    (ann, since) = (hired("ann"), checkpoint())
    (id, shown) = serve(ann, :repair)
    expect shown.code != codes.from_id(id)
    expect open_tab("/rate/{shown.code}", browser: "phone").is_visible("How did ann do?")
    anonymous().send(giving(shown, 1, "Kept me waiting"))
    expect anonymous().send(giving(shown, 1, "Kept me waiting")) fails e and e.kind is :invalid
    wait(1m)
    expect since.places_reached("/_calls/visits/record") == [:log]
    expect since.places_reached(each(shown.code, "Kept me waiting")).is_empty()
  })
}

test "a customer can rate in Korean, and is refused in Korean too" with test_tabs {
  play(() => {
    (_, shown) = serve(hired("ann"), :repair)
    phone = open_tab("/rate/{shown.code}", browser: "phone")
    phone.click("한국어")
    expect phone.is_visible("ann 직원의 응대는 어떠셨나요?") and phone.is_visible("수리")
    anonymous().send(giving(shown, 2))
    phone.click("별 5개")
    phone.click("평가 보내기")
    expect phone.has_text(css("body"), "이미 평가가 끝난 방문입니다.")
  })
}
