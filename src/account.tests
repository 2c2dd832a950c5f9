import test_tabs { BrowserTab, open_tab }
import web
import server/scenarios {
  Checkpoint, TestClient, anonymous, as_user, becomes_true, checkpoint, last_as_reply,
}
import ./main { play }
import ./people { hired }

pub fn address_of(name: Str) -> Text { "{name.lower_ascii().replace(" ", ".")}@example.com" }

// Returns the code in the newest mail to them, which starts with a link that ends in it.
pub fn mailed_code(name: Str, since: Checkpoint) -> Text {
  to_them: Text = "MAIL {address_of(name)}"
  expect becomes_true(20s, () => not since.outgoing_calls(to_them).is_empty())
  line = copy last_as_reply(since.outgoing_calls(to_them)).body.lines()[0]
  Text(line.cut('#').1 else line)
}

// The settings in `play` add a manager, who is `signed_in("manager")`.
pub fn signed_in(name: Str) -> TestClient {
  signing_in = Server.account.sign_in(address_of(name), "a-password")
  as_user(name).with_login(anonymous().post_call(signing_in))
}

pub fn sign_in_by_form(tab: BrowserTab, name: Str, password: Str) {
  tab.type("Email", address_of(name))
  tab.type("Password", password)
  tab.click("Sign in")
}

test "signing in takes the right password, which its owner can change" with scenarios, test_tabs {
  play(() => {
    (_, tab) = (hired("ann"), open_tab("/"))
    sign_in_by_form(tab, "ann", "a-wrong-one")
    expect tab.is_visible("Those details don't match an account.")
    sign_in_by_form(tab, "ann", "a-password")
    tab.visit("/account")
    tab.type("Current password", "a-password")
    tab.type("New password", "another-password")
    tab.click("Change password")
    expect tab.is_visible("Your password has been changed.")
  })
}

test "signing out clears every tab" with scenarios, test_tabs {
  play(() => {
    (_, tab) = (hired("ann"), open_tab("/"))
    sign_in_by_form(tab, "ann", "a-password")
    expect tab.address() == "/counter"
    open_tab("/account").click("Sign out")
    expect tab.is_visible("Sign in") and tab.is_visible("한국어") and not tab.is_visible("Repair")
  })
}

test "switching language changes nothing else in the address" with scenarios, test_tabs {
  play(() => {
    // One of these is in each of the two layouts.
    path = each("/standings", "/reset")
    (query, fragment) = (each("", "?month=2027-01"), each("", "#m06.a-b_c"))
    tab = signed_in("manager").open_tab("{path}{query}{fragment}")
    for (link, language) in [("한국어", "ko"), ("English", "en")] {
      tab.click(link)
      address = tab.address()
      (before_fragment, kept) = address.cut('#')
      pairs = web.query_pairs(before_fragment)
      expect address.starts_with("{path}?") and (kept else "") == (fragment.cut('#').1 else "")
      expect pairs.filter(it => it.0 == "lang").map(it => it.1) == [language]
      expect pairs.filter(it => it.0 != "lang") == web.query_pairs(query)
    }
  })
}
