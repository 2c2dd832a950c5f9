import calls { Seen }
import time { YearMonth }
import server/access_test { Customer }
import server/scenarios { TestClient, anonymous }
import server/two_worlds
import ../share/periods { Period, Quarter }
import ../share/purposes { Purpose }
import ./corrections
import ./finals { Outcome }
import ./main { play }
import ./people
import ./scenes {
  giving, hired, id_of, invited, opening_month, past_month, serve, setting_aside, signed_in, work,
}
import ./standings

// This fails if a clerk can see or change what's another's, or use what's only for managers. It
// finds each export by itself.
test "each route keeps users apart" with scenarios {
  set_time_limit(5m)
  access_test.run(play, set_up_users, [
    :shared("/_calls/reset/*"),

    // A code works for whoever has it, even if its clerk has left since.
    :shared_input("/_calls/ratings/look_up", "code"),
    :shared("/_calls/ratings/rate"),
    :outlives_removal("/_calls/ratings/*"),

    // Every clerk is shown the whole store's mix. A test below covers what they mustn't be shown.
    :shared_reply("/_calls/standings/mine"),
  ])
}

const opening_quarter = Period.quarter(Quarter.of(opening_month))

// The search can't make up a quarter, so this shows it one.
fn ask_for_results(clerk: TestClient) {
  for period in [Period.month(opening_month), opening_quarter] {
    _ = clerk.send(Server.standings.mine(period))
    _ = clerk.post_call(Server.standings.everyone(period))
    _ = clerk.post_call(Server.standings.of_clerk(id_of("manager"), period))
  }
}

// Each `two_worlds` test plays a scene twice, changing only a secret, and fails if any route then
// sends an outsider something different.
test "only a manager can tell what a clerk's email address is" with scenarios {
  set_time_limit(5m)
  two_worlds.run(play, worlds => {
    (manager, bo) = (signed_in("manager"), hired("bo"))
    _ = worlds.secretly_either(
      owner: manager,
      outsiders: [bo, anonymous()],
      () => manager.post_call(Server.people.invite("Ann", "ann@example.com", :clerk)),
      () => manager.post_call(Server.people.invite("Ann", "amy@example.com", :clerk)),
    )
    nothing = Seen.of(Outcome { ratings_needed: 10, figures: [], set_asides: [] })
    _ = bo.post_call(Server.finals.make_final(past_month, nothing))
  })
}

// Bo's own place is the same in both worlds, since that's the one thing that he may learn.
test "a clerk can't tell how a ranked colleague was rated" with scenarios {
  set_time_limit(5m)
  two_worlds.run(play, worlds => {
    (ann, bo) = (hired("ann"), hired("bo"))
    work(ann, :repair, "4444444444")
    work(bo, :repair, "2222222222")
    (_, shown) = serve(ann, :repair)
    _ = worlds.secretly_either(
      owner: ann,
      outsiders: [bo, anonymous()],
      () => anonymous().post_call(giving(shown, 1, "Rude")),
      () => anonymous().post_call(giving(shown, 5, "Kind")),
    )
    ask_for_results(bo)
  })
}

test "a clerk can't tell whether an unranked colleague was rated at all" with scenarios {
  set_time_limit(5m)
  two_worlds.run(play, worlds => {
    (ann, bo) = (hired("ann"), hired("bo"))
    (_, shown) = serve(ann, :repair)
    _ = worlds.secretly(owner: ann, outsiders: [bo], () => anonymous().post_call(giving(shown, 1)))
    ask_for_results(bo)
  })
}

test "a colleague's removed visit makes no difference to anything that a clerk is sent"
    with scenarios {
  set_time_limit(5m)
  two_worlds.run(play, worlds => {
    (ann, bo, manager) = (hired("ann"), hired("bo"), signed_in("manager"))
    work(bo, :repair, "4-")
    _ = worlds.secretly(owner: ann, outsiders: [bo, anonymous()], () => {
      (id, _) = serve(ann, :repair)
      manager.post_call(Server.corrections.remove(id, Seen.of(Purpose.repair)))
    })

    ask_for_results(bo)
  })
}

test "a clerk can't tell why a colleague was set aside" with scenarios {
  set_time_limit(5m)
  two_worlds.run(play, worlds => {
    ((ann, ann_id), bo, manager) = (invited("ann"), hired("bo"), signed_in("manager"))
    month = manager.send(Server.standings.this_month())
    work(ann, :repair, "-")
    _ = worlds.secretly_either(
      owner: ann,
      outsiders: [bo, anonymous()],
      () => manager.post_call(setting_aside(ann_id, month)),
      () => manager.post_call(setting_aside(ann_id, month, "Suspended")),
    )
    ask_for_results(bo)
  })
}

// In the scenes above, nobody has enough ratings to be ranked for the quarter.
test "a clerk's quarter is the same whatever a colleague's stars, reason or set-aside month"
    with scenarios {
  play(() => {
    ((ann, ann_id), bo, manager) = (invited("ann"), hired("bo"), signed_in("manager"))
    asking = Server.standings.mine(opening_quarter)
    work(ann, :repair, "4".repeat(30))
    work(bo, :repair, "2".repeat(30))
    (_, shown) = serve(ann, :repair)
    before = bo.post_call(asking).body
    anonymous().send(giving(shown, 1, "Rude"))
    manager.send(setting_aside(ann_id, YearMonth { ..opening_month, month: 2 }))
    expect bo.post_call(asking).body == before and ann.post_call(asking).contains("Ill")
  })
}

// This is called for each of two clerks, on one server.
fn set_up_users(name: Str) -> Customer {
  (clerk, signed_out, manager) = (hired(name), hired("old-{name}"), signed_in("manager"))
  expect signed_out.post("/_calls/sign_out", "").status() == 204
  (leaver, leaver_id) = invited("left-{name}", :manager)
  _ = serve(leaver, :repair)
  _ = serve(clerk, :new_phone)
  anonymous().send(giving(serve(clerk, :repair).1, 4, "Thank you, {name}"))
  for period in [Period.month(opening_month), opening_quarter] {
    _ = manager.send(Server.standings.everyone(period))
    _ = manager.send(Server.standings.of_clerk(leaver_id, period))
  }

  ask_for_results(clerk)
  Customer {
    people: [clerk],
    staff: [copy manager],
    staff_only: [
      "/_calls/people/*", "/_calls/corrections/remove", "/_calls/set_asides/*",
      "/_calls/finals/*", "/_calls/standings/everyone", "/_calls/standings/of_clerk",
      "/_calls/threshold/change",
    ],
    refused: [(signed_out, "/_calls/account/me /_calls/visits/*")],
    leavers: [(leaver, manager.new_call(Server.people.set_disabled(leaver_id, true)))],
  }
}
