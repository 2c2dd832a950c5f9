import test_tabs { open_tab }
import server/scenarios { TestClient, anonymous, checkpoint, wait }
import ./account { address_of, mailed_code, signed_in }
import ./main { play }
import ./people
import ./reset
import ./roles { Role }

// Returns someone whom the manager has invited, and their account's id.
pub fn invited(name: Str, role: Role = :clerk) -> (TestClient, Text) {
  (manager, since) = (signed_in("manager"), checkpoint())
  manager.send(Server.people.invite(name, address_of(name), role))
  anonymous().send(Server.reset.set_password(mailed_code(name, since), "a-password"))
  (signed_in(name), id_of(manager, name))
}

pub fn hired(name: Str) -> TestClient { invited(name).0 }

fn id_of(staff: TestClient, name: Str) -> Text {
  everyone = staff.send(Server.people.list())
  copy (everyone.first_where(it => it.email == address_of(name)) else panic("not listed")).id
}

test "a manager invites another, demotes them, and disables them" with scenarios, test_tabs {
  play(() => {
    (office, since) = (signed_in("manager").open_tab("/account"), checkpoint())
    office.click("People")
    office.type("Their name", "ann")
    office.type("Their email", "ann@example.com")
    office.type("Their role", "Manager")
    office.click("Invite")
    anonymous().send(Server.reset.set_password(mailed_code("ann", since), "a-password"))

    ann = signed_in("ann")
    wait(1s)  // The page ignores a click on a row that has only just changed.
    expect ann.send(Server.people.list()).size == 2
    office.click("Change ann@example.com")
    office.click("Make clerk")
    expect ann.send(Server.people.list()) fails e and e.kind is :forbidden
    office.click("Change ann@example.com")
    office.click("Disable")
    expect ann.send(Server.people.list()) fails e and e.kind is :signed_out
  })
}

test "a clerk can't invite anyone, or change an account" with scenarios {
  play(() => {
    ((ann, ann_id), (_, bo_id)) = (invited("ann"), invited("bo"))
    inviting = Server.people.invite("cy", "cy@example.com", :clerk)
    expect ann.send(inviting) fails e and e.kind is :forbidden
    expect ann.send(Server.people.set_role(ann_id, :manager)) fails e and e.kind is :forbidden
    expect ann.send(Server.people.set_disabled(bo_id, true)) fails e and e.kind is :forbidden
  })
}

test "a manager can disable another, even the first, but not themselves" with scenarios {
  play(() => {
    ((ann, ann_id), first) = (invited("ann", :manager), signed_in("manager"))
    ann.send(Server.people.set_disabled(id_of(ann, "manager"), true))
    expect first.send(Server.people.list()) fails e and e.kind is :signed_out
    expect ann.send(Server.people.set_disabled(ann_id, true)) fails e and e.kind is :forbidden
  })
}

test "a manager can rename someone, and a clerk can't" with scenarios, test_tabs {
  play(() => {
    (ann, id) = invited("ann")
    expect ann.send(Server.people.rename(id, Edit.of("ann", "bo"))) fails e and e.kind is :forbidden
    office = signed_in("manager").open_tab("/people")
    office.click("Change ann@example.com")
    office.click("Rename")
    office.type("The name that customers see", "이서연")
    office.click("Save")
    expect ann.send(Server.account.me()).name == "이서연"
  })
}

// ## A former manager's invitations

// Returns the code in the link that's mailed.
fn send_invitation(sender: TestClient, name: Str, role: Role = :clerk) -> Text {
  since = checkpoint()
  sender.send(Server.people.invite(name, address_of(name), role))
  mailed_code(name, since)
}

// Returns false if the link is refused.
fn joins_by(code: Str) -> Bool {
  anonymous().send(Server.reset.set_password(code, "a-password")) catch refusal {
    expect refusal.code == "bad-link"
    return false
  }

  true
}

test "a manager who is disabled or demoted can't come back by their own invitation" with scenarios {
  play(() => {
    (a, (b, b_id)) = (signed_in("manager"), invited("b", :manager))
    link = send_invitation(b, "second address", :manager)
    _ = a.send(each(Server.people.set_disabled(b_id, true), Server.people.set_role(b_id, :clerk)))
    expect not joins_by(link)
  })
}

type Colleague = b | c
type Guest = x | y

type Step =
  | invite(sender: Colleague, guest: Guest, role: Role)
  | set_disabled(Colleague, Bool)
  | set_role(Colleague, Role)
  | accept(Guest)

type Steps = List<Step> where it.size <= 12

data Account { id: Text, role: Role = :manager, is_disabled: Bool = false }
data Link { guest: Guest, sender: Colleague, code: Text, works: Bool = true }

fn Account.is_in_office(self) -> Bool { @role is :manager and not @is_disabled }

test "a link works just while it's the latest, and its sender has stayed a manager" (steps: Steps)
    with scenarios {
  set_time_limit(120s)
  play(() => {
    a = signed_in("manager")
    var accounts = Map.of(Colleague.all, it => (it, Account { id: invited(it.name, :manager).1 }))
    var links = List<Link>(), joined = Set<Guest>()

    // Each guest is invited first, and tries their links last, so that no draw is wasted.
    first: List<Step> = [:invite(:b, :x, :manager), :invite(:c, :y, :clerk)]
    for step in first + steps + Guest.all.map(guest => Step.accept(guest)) {
      match step {
        :invite(sender, guest, role) => {
          if joined.has(guest) or not accounts[sender].is_in_office() { continue }
          code = send_invitation(signed_in(sender.name), guest.name, role)
          for edit link in links { link.works = link.works and link.guest != guest }
          links.push(Link { guest, sender, code })
        }
        :set_disabled(colleague, is_disabled) => {
          _ = a.send(Server.people.set_disabled(accounts[colleague].id, is_disabled))
          accounts[colleague].is_disabled = is_disabled
        }
        :set_role(colleague, role) => {
          _ = a.send(Server.people.set_role(accounts[colleague].id, role))
          accounts[colleague].role = role
        }
        :accept(guest) => {
          for edit link in links {
            if link.guest != guest { continue }
            expect joins_by(link.code) == link.works
            if link.works { joined.add(guest) }
            link.works = false
          }
        }
      }

      for edit link in links {
        link.works = link.works and accounts[link.sender].is_in_office()
      }

      everyone = a.send(Server.people.list())
      for guest in Guest.all {
        listed = everyone.first_where(it => it.email == address_of(guest.name))
        expect (listed?.is_invited == true) == links.any(it => it.guest == guest and it.works)
        expect (listed?.is_invited == false) == joined.has(guest)
      }
    }
  })
}
