// Refusals are in the reader's language. `stet build` lists the app's own that ko.json lacks, but
// not all of those that Stet makes for it. So these tests provoke refusals, and look for any that
// would be left in English.
import calls { Edit, Seen, Template }
import json { Json }
import messages
import tasks
import test_tabs { css, open_tab }
import server/scenarios { TestClient, anonymous, wait }
import ./account
import ./main { play }
import ./people
import ./ratings
import ./reset
import ./roles { Role }
import ./scenes {
  address_of, confirming, hired, id_of, invited, joins_by, past_month, send_invitation,
  setting_aside, signed_in, undoing,
}
import ./standings
import ./threshold { Choice }
import ./visits

with scenarios

const korean: Str = embed "../site/catalogs/ko.json"

// A sentence that has values in it is translated by its template.
data RefusalBody { template: Template? = none }

RefusalBody is Json

// The sentences that calls have been refused with.
type Refusals { sentences: Set<Text> = Set() }

fn refusal_of<T: Owned>(caller: TestClient, call: calls.ExportCall<T>) -> Text? {
  _ = caller.send(call) catch refusal {
    body = json.decode<RefusalBody>(refusal.reply else "\{}")
    return body.template?.sentence else refusal.message
  }

  none
}

fn Refusals.try_call<T: Owned>(edit self, caller: TestClient, call: calls.ExportCall<T>) {
  if refusal_of(caller, call) is some(sentence) { @sentences.add(sentence) }
}

fn Refusals.untranslated(self) -> List<Text> {
  expect @sentences.size > 0
  catalog = messages.read_catalog(korean)
  var missing = List<Text>()
  for sentence in @sentences {
    if not catalog.has("text: {sentence}") { missing.push(sentence) }
  }

  missing
}

// A screen may be behind, so its user and the account that it shows can each be in any state.
type Account = manager | clerk | disabled | invited | invited_manager | disabled_invitee | withdrawn

fn add_account(name: Str, kind: Account) -> Text {
  manager = signed_in("manager")
  if kind is :manager | :clerk | :disabled {
    _ = invited(name, if kind is :clerk { :clerk } else { :manager })
  } else {
    role = if kind is :invited_manager { Role.manager } else { Role.clerk }
    manager.send(Server.people.invite(name, address_of(name), role))
  }

  id = id_of(name)
  if kind is :disabled | :disabled_invitee {
    _ = manager.send(Server.people.set_disabled(id, true))
  }

  if kind is :withdrawn { manager.send(Server.people.withdraw(id)) }
  id
}

// Returns a client who signed in as a manager, and may have lost that since, and their id.
fn former_manager(kind: Account) -> (TestClient, Text) {
  ((client, id), manager) = (invited("me", :manager), signed_in("manager"))
  if kind is :clerk { _ = manager.send(Server.people.set_role(id, :clerk)) }
  if kind is :disabled { _ = manager.send(Server.people.set_disabled(id, true)) }
  (client, id)
}

test "whatever anyone does to any account, a refusal has its Korean" {
  set_time_limit(120s)
  play(() => {
    (caller, own_id) = former_manager(each(Account.manager, Account.clerk, Account.disabled))
    var refusals = Refusals {}
    accounts = Account.all.map(kind => (Text("{kind.name}1"), add_account("{kind.name}1", kind)))
    for (name, id) in accounts + [("me", own_id)] {
      refusals.try_call(anonymous(), Server.account.sign_in(address_of(name), "a-password"))
      refusals.try_call(caller, Server.reset.send_link(address_of(name)))
      refusals.try_call(caller, Server.standings.of_clerk(id, none))
      refusals.try_call(caller, Server.people.rename(id, Edit.of("An older name", "A new name")))
      for reason in ["Ill", "Away"] {
        refusals.try_call(caller, setting_aside(id, past_month, reason))
      }

      refusals.try_call(caller, undoing(id, past_month, "Away"))
      for role in Role.all { refusals.try_call(caller, Server.people.set_role(id, role)) }
      for is_disabled in [true, false] {
        refusals.try_call(caller, Server.people.set_disabled(id, is_disabled))
      }

      refusals.try_call(caller, Server.people.withdraw(id))
    }

    for kind in Account.all {
      _ = add_account("{kind.name}2", kind)
      for role in Role.all {
        refusals.try_call(caller, Server.people.invite("Again", address_of("{kind.name}2"), role))
      }
    }

    expect refusals.untranslated() == []
  })
}

test "whatever is typed in a field or an address, a refusal has its Korean" {
  set_time_limit(120s)
  play(() => {
    caller = signed_in("manager")
    var refusals = Refusals {}
    odd: List<Text> = [
      "",
      " ",
      "x",
      "password",
      "\u{0}",
      "a@b",
      "a b@example.com",
      "\u{200b}@example.com",
      "{"x".repeat(300)}@example.com",
      "가".repeat(5_000),
      "x".repeat(100_000),
      "x".repeat(2_000_000),
    ]
    for typed in odd {
      refusals.try_call(anonymous(), Server.account.sign_in(typed, "a-password"))
      refusals.try_call(anonymous(), Server.account.sign_in(address_of("manager"), typed))
      refusals.try_call(caller, Server.account.change_password(typed, "another-password"))
      refusals.try_call(caller, Server.reset.send_link(typed))
      refusals.try_call(caller, Server.reset.set_password(typed, "a-password"))
      refusals.try_call(caller, Server.people.invite("Ann", typed, :clerk))
      refusals.try_call(
        caller,
        Server.threshold.change(Seen.of(Choice { threshold: 10, changed_at: none }), typed),
      )
      refusals.try_call(caller, Server.ratings.look_up(typed))
      refusals.try_call(caller, Server.visits.details(typed))
      refusals.try_call(caller, Server.standings.of_clerk(typed, none))
    }

    // A password that's accepted ends its sessions, so each try has its own account.
    for i, typed in odd {
      refusals.try_call(invited("user{i}").0, Server.account.change_password("a-password", typed))
    }

    for _ in 0..70 {
      refusals.try_call(caller, Server.reset.send_link("nobody@example.com"))
      refusals.try_call(caller, Server.reset.set_password("wrong", "a-password"))
      refusals.try_call(anonymous(), Server.account.sign_in("nobody@example.com", "a-wrong-one"))
      refusals.try_call(caller, Server.account.change_password("a-wrong-one", "another-password"))
    }

    expect refusals.untranslated() == []
  })
}

test "a manager who is demoted or disabled during a call is refused with its Korean" {
  set_time_limit(120s)
  play(() => {
    ((caller, id), manager) = (invited("me", :manager), signed_in("manager"))
    removing = each(Server.people.set_role(id, :clerk), Server.people.set_disabled(id, true))
    saving = confirming(past_month)
    said = simulate(only: [], () => tasks.map_index(2, i => {
      if i == 0 { refusal_of(caller, saving) } else { refusal_of(manager, removing) }
    }))

    var refusals = Refusals { sentences: Set.of(said.filter_map(it => it)) }
    refusals.try_call(caller, saving)
    expect refusals.untranslated() == []
  })
}

// ## Through the page

// A browser has refusals of its own, which are in its language and not the page's.
test "every form refuses a malformed address in the page's language" with test_tabs {
  set_time_limit(120s)
  play(() => {
    path = each("/", "/forgot-password", "/people")
    tab = if path == "/people" {
      signed_in("manager").open_tab("{path}?lang=ko")
    } else {
      open_tab("{path}?lang=ko")
    }

    for field in ["name", "password"] {
      if tab.count(css("[name={field}]")) == 1 { tab.type(css("[name={field}]"), "a-password") }
    }

    malformed: List<Text> = [
      "x", "x@", "@x.kr", "a@b@x.kr", "a b@x.kr", "a,b@x.kr", "가@x.kr", "a@x..kr", "a@x.kr.",
      "a@-x.kr", "a@x-.kr", "a@x_y.kr", "a@{"x".repeat(64)}.kr",
    ]
    for typed in malformed {
      tab.type("이메일", typed)
      tab.click(css("form button"))
      expect tab.texts(css(".field-error")) == ["올바른 이메일 주소가 아닙니다."]
    }

    // What a browser lets through still goes to the server.
    for typed in ["a..b+c'@x-y.kr", " a@x.kr ", "a@한국.kr"] {
      if path == "/people" { tab.type("이름", "Ann") }
      tab.type("이메일", typed)
      tab.click(css("form button"))
      expect not tab.is_visible("올바른 이메일 주소가 아닙니다.")
    }
  })
}

test "People refuses a clerk in their own language, even if it was already open" with test_tabs {
  play(() => {
    ((b, b_id), c) = (invited("b", :manager), hired("c"))
    (language, refusal) =
      each(("ko", "이 작업을 할 권한이 없습니다."), ("en", "You don't have permission to do that."))
    expect c.open_tab("/people?lang={language}").texts(css("h1")) == [refusal]

    office = b.open_tab("/people?lang={language}")
    _ = signed_in("manager").send(Server.people.set_role(b_id, :clerk))
    wait(5s)
    expect office.texts(css("h1")) == [refusal]
  })
}

test "withdrawing an invitation that has just been accepted is refused in the reader's language"
    with test_tabs {
  play(() => {
    link = send_invitation(signed_in("manager"), "x")
    (language, menu, withdraw, refusal) = each(
      (
        "ko",
        "x@example.com 관리",
        "초대 취소",
        "이미 사용 중인 계정일 수 있어 초대를 취소할 수 없습니다.",
      ),
      (
        "en",
        "Change x@example.com",
        "Withdraw invitation",
        "That account may be in use, so it can't be withdrawn.",
      ),
    )
    office = signed_in("manager").open_tab("/people?lang={language}")
    office.click(menu)
    office.set_network(:late_request(1s))
    office.click(withdraw)
    expect joins_by(link)
    wait(5s)
    expect office.has_text(css("[role=alert]"), refusal)
  })
}
