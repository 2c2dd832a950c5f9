import tasks
import test_tabs { BrowserTab, css }
import server/rules
import server/saved_state
import server/scenarios {
  TestClient, anonymous, becomes_true, checkpoint, kill, start, wait, wait_for,
}
import ./account
import ./main { play, play_preparing }
import ./people
import ./reset
import ./roles { Role }
import ./scenes {
  address_of, hired, id_of, invited, joins_by, mailed_code, send_invitation, serve, signed_in,
}
import ./state

// Picks an action from someone's menu under People.
fn choose(office: BrowserTab, name: Str, action: Str) {
  wait(1s)  // The page ignores a click on a row that has only just changed.
  office.click("Change {address_of(name)}")
  office.click(action)
}

test "a manager invites another, demotes them, and disables them" with scenarios, test_tabs {
  play(() => {
    (office, since) = (signed_in("manager").open_tab("/account"), checkpoint())
    office.click("People")
    office.type("Their name", "ann")
    office.type("Their email", "ann@example.com")
    office.type("Their role", "Manager")
    office.click("Invite")
    anonymous().send(Server.reset.set_password(mailed_code("ann", since), "a-password"))

    ann = signed_in("ann")
    wait(1s)  // The page ignores a click on a row that has only just changed.
    expect ann.send(Server.people.list()).size == 2
    office.click("Change ann@example.com")
    office.click("Make clerk")
    expect ann.send(Server.people.list()) fails e and e.kind is :forbidden
    office.click("Change ann@example.com")
    office.click("Disable")
    expect ann.send(Server.people.list()) fails e and e.kind is :signed_out
  })
}

test "a clerk can't invite anyone, or change an account" with scenarios {
  play(() => {
    ((ann, ann_id), (_, bo_id)) = (invited("ann"), invited("bo"))
    inviting = Server.people.invite("cy", "cy@example.com", :clerk)
    expect ann.send(inviting) fails e and e.kind is :forbidden
    expect ann.send(Server.people.set_role(ann_id, :manager)) fails e and e.kind is :forbidden
    expect ann.send(Server.people.set_disabled(bo_id, true)) fails e and e.kind is :forbidden
  })
}

test "a manager can disable another, even the first, but not themselves" with scenarios {
  play(() => {
    ((ann, ann_id), first) = (invited("ann", :manager), signed_in("manager"))
    _ = ann.send(Server.people.set_disabled(id_of("manager"), true))
    expect first.send(Server.people.list()) fails e and e.kind is :signed_out
    expect ann.send(Server.people.set_disabled(ann_id, true)) fails e and e.kind is :forbidden
  })
}

test "a manager can rename someone, and a clerk can't" with scenarios, test_tabs {
  play(() => {
    (ann, id) = invited("ann")
    expect ann.send(Server.people.rename(id, Edit.of("ann", "bo"))) fails e and e.kind is :forbidden
    office = signed_in("manager").open_tab("/people")
    office.click("Change ann@example.com")
    office.click("Rename")
    office.type("The name that customers see", "이서연")
    office.click("Save")
    expect ann.send(Server.account.me()).name == "이서연"
  })
}

test "a name can't be blank, or over 100 characters" with scenarios, test_tabs {
  play(() => {
    (c, office) = (hired("C"), signed_in("manager").open_tab("/people"))
    choose(office, "C", "Rename")
    for refused in ["   ", "가".repeat(101)] {
      office.type("The name that customers see", refused)
      office.click("Save")
      expect office.texts(css(".field-error")) == ["Enter a name of up to 100 characters."]
      expect c.send(Server.account.me()).name == "C"
    }
  })
}

test "a clerk who is disabled loses the screen that they had open" with scenarios, test_tabs {
  play(() => {
    (c, c_id) = invited("C")
    _ = serve(c, :repair)
    tab = c.open_tab("/visits")
    expect tab.is_visible("Repair")
    _ = signed_in("manager").send(Server.people.set_disabled(c_id, true))
    expect becomes_true(10s, () => tab.is_visible("Your session has ended."))
    expect not tab.is_visible("Repair")
    tab.click("Continue as a visitor")
    expect tab.is_visible("Staff sign-in") and tab.is_visible("Here as a customer? Rate your visit")
  })
}

test "a clerk who is made a manager gets the managers' links with no reload"
    with scenarios, test_tabs {
  play(() => {
    counter = hired("C").open_tab("/counter")
    expect counter.texts(css("nav a")) == ["Counter", "Visits", "My results"]
    choose(signed_in("manager").open_tab("/people"), "C", "Make manager")
    expect becomes_true(5s, () => {
      counter.texts(css("nav a")) == ["Standings", "Counter", "Visits", "My results", "People"]
    })
  })
}

// ## A former manager's invitations

test "a manager who is disabled or demoted can't come back by their own invitation" with scenarios {
  play(() => {
    (a, (b, b_id)) = (signed_in("manager"), invited("b", :manager))
    link = send_invitation(b, "second address", :manager)
    _ = a.send(each(Server.people.set_disabled(b_id, true), Server.people.set_role(b_id, :clerk)))
    expect not joins_by(link)
  })
}

fn still_invited() -> List<Text> {
  everyone = signed_in("manager").send(Server.people.list())
  everyone.filter(person => person.is_invited).map(person => person.name)
}

test "whoever disables a manager is told whose invitations went, and none comes back"
    with scenarios, test_tabs {
  play(() => {
    (a, b) = (signed_in("manager"), invited("b", :manager).0)
    (x, y) = (send_invitation(b, "x", :manager), send_invitation(b, "y"))
    z = send_invitation(a, "z")
    kill()
    start([])
    office = a.open_tab("/people")
    choose(office, "b", "Disable")
    expect office.texts(css(".withdrawn li"))
      == ["x · x@example.com · Manager", "y · y@example.com · Clerk"]
    expect office.texts(css(".list small"))
      == ["manager@example.com", "b@example.com", "z@example.com"]
    expect not joins_by(x) and not joins_by(y)

    wait(11m)  // Any sooner, and no second mail would be sent to anyone.
    since = checkpoint()
    anonymous().send(Server.reset.send_link("x@example.com"))
    wait(1m)
    expect since.outgoing_calls("MAIL").is_empty() and joins_by(z)

    choose(office, "b", "Enable")
    expect not joins_by(x) and not joins_by(y) and office.count(css(".withdrawn li")) == 2
    afresh = send_invitation(a, "y")
    expect not joins_by(y) and joins_by(afresh)
  })
}

test "demoting a manager ends their invitations, and not the accounts that came of them"
    with scenarios, test_tabs {
  play(() => {
    b = invited("b", :manager).0
    expect joins_by(send_invitation(b, "x"))
    y = send_invitation(b, "y")
    office = signed_in("manager").open_tab("/people")
    office.set_network(each(:ok, :lost_reply(1)))
    choose(office, "b", "Make clerk")
    wait(10s)
    expect office.texts(css(".withdrawn li")) == ["y · y@example.com · Clerk"]
    expect signed_in("x").send(Server.account.me()).name == "x" and not joins_by(y)
  })
}

test "the notice comes into sight on a phone, and the longest name fits it"
    with scenarios, test_tabs {
  play(() => {
    a = signed_in("manager")
    for number in 0..12 {
      a.send(Server.people.invite("Guest", address_of("g{number}"), :clerk))
    }

    invited("b", :manager).0.send(Server.people.invite("W".repeat(100), address_of("x"), :clerk))
    office = a.open_tab("/people")
    office.resize(390, 600)
    choose(office, "b", "Disable")
    notice = office.bounding_box(css(".withdrawn li"))
    expect notice.y >= 0.0 and notice.y + notice.height <= 600.0
    expect not office.overflows_horizontally(css("html"))
  })
}

test "disabling a clerk ends no invitation" with scenarios, test_tabs {
  play(() => {
    _ = hired("c")
    y = send_invitation(invited("b", :manager).0, "y")
    office = signed_in("manager").open_tab("/people")
    choose(office, "c", "Disable")
    expect office.is_visible("Disabled") and office.count(css(".withdrawn")) == 0 and joins_by(y)
  })
}

test "an invitation that's sent again is its latest sender's" with scenarios {
  play(() => {
    (a, (b, b_id)) = (signed_in("manager"), invited("b", :manager))
    (from_b, from_a) = (send_invitation(b, "x"), send_invitation(a, "x"))
    expect a.send(Server.people.set_disabled(b_id, true)).is_empty()
    expect still_invited() == ["x"] and not joins_by(from_b) and joins_by(from_a)
  })
}

test "a manager can't save an invitation by disabling it, or by getting a new link for it"
    with scenarios {
  play(() => {
    (a, (b, b_id)) = (signed_in("manager"), invited("b", :manager))
    _ = (send_invitation(b, "x", :manager), send_invitation(b, "y", :manager))
    _ = b.send(Server.people.set_disabled(id_of("x"), true))
    wait(11m)
    since = checkpoint()
    anonymous().send(Server.reset.send_link("y@example.com"))
    new_link = mailed_code("y", since)
    expect a.send(Server.people.set_disabled(b_id, true)).map(it => it.name) == ["x", "y"]
    expect still_invited().is_empty() and not joins_by(new_link)
  })
}

test "a manager who invites or accepts as they're being removed is left with no invitation"
    with scenarios {
  play(() => {
    (a, (b, b_id)) = (signed_in("manager"), invited("b", :manager))
    x = send_invitation(b, "x", :manager)
    removing = each(Server.people.set_disabled(b_id, true), Server.people.set_role(b_id, :clerk))
    replies = simulate(only: [], () => tasks.map_index(3, i => match i {
      0 => a.post_call(removing)
      1 => anonymous().post_call(Server.reset.set_password(x, "a-password"))
      else => b.post_call(Server.people.invite("y", address_of("y"), :manager))
    }))

    expect replies[0].status() == 200 and still_invited().is_empty()
    expect replies[0].contains("x@example.com") == (replies[1].status() != 200)
    expect replies[0].contains("y@example.com") == (replies[2].status() == 200)
  })
}

// This makes a restart like the upgrade from a release that didn't save who sent an invitation.
fn forget_senders() {
  with saved_state.Store = database.open(state.store_options) {
    database.change(rules.no_caller(), (db, _) => {
      for id in db.senders.all().keys() { db.senders.remove(id) }
    })
  } catch failure {
    panic("{failure}")
  }
}

test "an invitation with no saved sender goes when any manager does, and no sooner" with scenarios {
  play_preparing(forget_senders, () => {
    (a, (_, b_id), (_, c_id)) = (signed_in("manager"), invited("b", :manager), invited("c"))
    (older, accepted) = (send_invitation(a, "older"), send_invitation(a, "accepted"))
    kill()
    start([])
    newer = send_invitation(a, "newer")
    _ = send_invitation(a, "not yet", :manager)
    not_yet_id = id_of("not yet")
    for harmless in [
      Server.people.set_role(c_id, :clerk),
      Server.people.set_disabled(c_id, true),
      Server.people.set_role(b_id, :manager),
      Server.people.set_disabled(b_id, false),
      Server.people.set_disabled(not_yet_id, true),
      Server.people.set_role(not_yet_id, :clerk),
    ] {
      expect a.send(harmless).is_empty()
    }

    expect joins_by(accepted)
    removing = each(Server.people.set_disabled(b_id, true), Server.people.set_role(b_id, :clerk))
    expect a.send(removing).map(it => it.name) == ["older"]
    expect not joins_by(older) and joins_by(newer)
  })
}

type Colleague = b | c
type Guest = x | y

type Step =
  | invite(sender: Colleague, guest: Guest, role: Role)
  | set_disabled(Colleague, Bool)
  | set_role(Colleague, Role)
  | accept(Guest)

type Steps = List<Step> where it.size <= 12

data Account { id: Text, role: Role = :manager, is_disabled: Bool = false }
data Link { guest: Guest, sender: Colleague, code: Text, works: Bool = true }

fn Account.is_in_office(self) -> Bool { @role is :manager and not @is_disabled }

test "a link works just while it's the latest, and its sender has stayed a manager" (steps: Steps)
    with scenarios {
  set_time_limit(120s)
  play(() => {
    a = signed_in("manager")
    var accounts = Map.of(Colleague.all, it => (it, Account { id: invited(it.name, :manager).1 }))
    var links = List<Link>(), joined = Set<Guest>()

    // Each guest is invited first, and tries their links last, so that no draw is wasted.
    first: List<Step> = [:invite(:b, :x, :manager), :invite(:c, :y, :clerk)]
    for step in first + steps + Guest.all.map(guest => Step.accept(guest)) {
      match step {
        :invite(sender, guest, role) => {
          if joined.has(guest) or not accounts[sender].is_in_office() { continue }
          code = send_invitation(signed_in(sender.name), guest.name, role)
          for edit link in links { link.works = link.works and link.guest != guest }
          links.push(Link { guest, sender, code })
        }
        :set_disabled(colleague, is_disabled) => {
          _ = a.send(Server.people.set_disabled(accounts[colleague].id, is_disabled))
          accounts[colleague].is_disabled = is_disabled
        }
        :set_role(colleague, role) => {
          _ = a.send(Server.people.set_role(accounts[colleague].id, role))
          accounts[colleague].role = role
        }
        :accept(guest) => {
          for edit link in links {
            if link.guest != guest { continue }
            expect joins_by(link.code) == link.works
            if link.works { joined.add(guest) }
            link.works = false
          }
        }
      }

      for edit link in links {
        link.works = link.works and accounts[link.sender].is_in_office()
      }

      everyone = a.send(Server.people.list())
      for guest in Guest.all {
        listed = everyone.first_where(it => it.email == address_of(guest.name))
        expect (listed?.is_invited == true) == links.any(it => it.guest == guest and it.works)
        expect (listed?.is_invited == false) == joined.has(guest)
      }
    }
  })
}

// ## The limit on invitations

const over_the_limit = "You can have at most 100 invitations that haven't been accepted."

fn inviting(name: Str) -> calls.ExportCall<()> {
  Server.people.invite(name, address_of(name), :clerk)
}

fn invite_guests(sender: TestClient, count: Int) {
  since = checkpoint()
  for number in 0..count { sender.send(inviting("g{number}")) }
  wait_for(10m, () => since.outgoing_calls("MAIL").size == count)
}

test "a manager's 101st invitation is refused, whether it's new or another's" with scenarios {
  set_time_limit(120s)
  play(() => {
    (a, b) = (signed_in("manager"), invited("b", :manager).0)
    invite_guests(b, 100)
    (z, resent) = (send_invitation(a, "z"), send_invitation(b, "g0"))
    since = checkpoint()
    for name in ["y", "z"] {
      expect b.send(inviting(name)) fails e and e.message == over_the_limit
    }

    wait(1m)
    expect since.outgoing_calls("MAIL").is_empty() and joins_by(z) and not still_invited().has("y")
    _ = send_invitation(a, "x")
    match each("accepted", "withdrawn", "resent by another") {
      "accepted" => expect joins_by(resent)
      "withdrawn" => b.send(Server.people.withdraw(id_of("g0")))
      else => a.send(inviting("g0"))
    }

    b.send(inviting("y"))
    expect b.send(inviting("w")) fails e and e.message == over_the_limit
  })
}

test "expired invitations count, and the form gives the limit in both languages"
    with scenarios, test_tabs {
  set_time_limit(120s)
  play(() => {
    invite_guests(signed_in("manager"), 100)
    wait(24h * 8)
    office = signed_in("manager").open_tab("/people")
    office.type("Their name", "y")
    office.type("Their email", "y@example.com")
    office.click("Invite")
    expect office.is_visible(over_the_limit)
    office.click("한국어")
    office.click("초대")
    expect office.is_visible("아직 수락되지 않은 초대는 최대 100건까지만 둘 수 있습니다.")
  })
}

test "of three invitations that are sent at once, only one gets the last place" with scenarios {
  set_time_limit(120s)
  play(() => {
    a = signed_in("manager")
    invite_guests(a, 99)
    replies = simulate(only: [], () => tasks.map_index(3, i => a.post_call(inviting("x{i}"))))
    expect replies.count(reply => reply.status() == 200) == 1 and still_invited().size == 100
  })
}

test "a manager who was already over the limit loses none, and can resend their own" {
  var db = State {}
  for number in 0..150 { db.senders.insert("g{number}", "b") }
  save_sender(edit db, "g0", "b")
  expect save_sender(edit db, "y", "b") fails e and e.message == over_the_limit
  expect db.senders.size() == 150
}
