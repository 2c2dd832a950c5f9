import test_tabs { open_tab }
import web
import server/scenarios
import ./main { play }
import ./scenes { hired, sign_in_by_form, signed_in }

test "signing in takes the right password, which its owner can change" with scenarios, test_tabs {
  play(() => {
    (_, tab) = (hired("ann"), open_tab("/"))
    sign_in_by_form(tab, "ann", "a-wrong-one")
    expect tab.is_visible("Those details don't match an account.")
    sign_in_by_form(tab, "ann", "a-password")
    tab.visit("/account")
    tab.type("Current password", "a-password")
    tab.type("New password", "another-password")
    tab.click("Change password")
    expect tab.is_visible("Your password has been changed.")
  })
}

test "signing out clears every tab" with scenarios, test_tabs {
  play(() => {
    (_, tab) = (hired("ann"), open_tab("/"))
    sign_in_by_form(tab, "ann", "a-password")
    expect tab.address() == "/counter"
    open_tab("/account").click("Sign out")
    expect tab.is_visible("Sign in") and tab.is_visible("한국어") and not tab.is_visible("Repair")
  })
}

test "switching language changes nothing else in the address" with scenarios, test_tabs {
  play(() => {
    // One of these is in each of the two layouts.
    path = each("/standings", "/reset")
    (query, fragment) = (each("", "?month=2027-01"), each("", "#m06.a-b_c"))
    tab = signed_in("manager").open_tab("{path}{query}{fragment}")
    for (link, language) in [("한국어", "ko"), ("English", "en")] {
      tab.click(link)
      address = tab.address()
      (before_fragment, kept) = address.cut('#')
      pairs = web.query_pairs(before_fragment)
      expect address.starts_with("{path}?") and (kept else "") == (fragment.cut('#').1 else "")
      expect pairs.filter(it => it.0 == "lang").map(it => it.1) == [language]
      expect pairs.filter(it => it.0 != "lang") == web.query_pairs(query)
    }
  })
}
