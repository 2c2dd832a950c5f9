// The example in README.md, with each step taken in one browser, as its reader would.
import test_tabs { BrowserTab, css, open_tab }
import server/scenarios { checkpoint }
import ./main { play }
import ./scenes { address_of, mailed_code, sign_in_by_form, table_rows }

fn sign_out(tab: BrowserTab) {
  tab.click("Your account")
  tab.click("Sign out")
}

fn invite_clerk(tab: BrowserTab, name: Str) -> Text {
  since = checkpoint()
  tab.type("Their name", name)
  tab.type("Their email", address_of(name))
  tab.click("Invite")
  mailed_code(name, since)
}

// Returns the code on the slip.
fn record(tab: BrowserTab, purpose: Str) -> Text {
  tab.click(css(".tiles button", text: purpose))
  code = copy tab.texts(css(".code"))[0]
  tab.click("Next customer")
  code
}

fn rate(tab: BrowserTab, code: Str, stars: Int) {
  tab.visit("/rate")
  tab.type("The code on your slip", code)
  tab.click("Continue")
  tab.click("{stars} stars")
  tab.click("Send rating")
  expect tab.is_visible("Thank you")
}

test "a new store gets its first standings from five ratings each" with scenarios, test_tabs {
  set_time_limit(120s)
  play(() => {
    tab = open_tab("/")
    sign_in_by_form(tab, "manager", "a-password")
    tab.click("Change the number")
    tab.type("Ratings for a month, from 5 to 100", "5")
    tab.click("Save")
    tab.click("People")
    links = [invite_clerk(tab, "C"), invite_clerk(tab, "D")]

    var slips = List<(Text, Int)>()
    for (name, link, visits) in [
      ("C", links[0], [("New phone", 4, 5), ("Billing dispute", 1, 2)]),
      ("D", links[1], [("New phone", 1, 5), ("Billing dispute", 4, 3)]),
    ] {
      tab.visit("/reset#{link}")
      tab.type("Password", "a-password")
      tab.click("Set password")
      tab.click("Sign in with it")
      sign_in_by_form(tab, name, "a-password")
      for (purpose, count, stars) in visits {
        for _ in 0..count { slips.push((record(tab, purpose), stars)) }
      }
    }

    sign_out(tab)
    for (code, stars) in slips { rate(tab, code, stars) }

    tab.visit("/")
    sign_in_by_form(tab, "manager", "a-password")
    expect table_rows(tab, ".standings") == [
      "D | 2nd | 3.40 | +0.60 | 4.00 | 1st | 5 | 100%",
      "C | 1st | 4.40 | −0.90 | 3.50 | 2nd | 5 | 100%",
    ]
    expect tab.texts(css(".left-out strong"))
      == ["Plan change", "Setup help", "Repair", "Cancellation"]
    expect table_rows(tab, ".averages")
      == ["C | 5.00 (4) | – | – | – | 2.00* (1) | –", "D | 5.00* (1) | – | – | – | 3.00 (4) | –"]
    expect tab.is_visible("* Fewer than 3 ratings, so one more could move it a long way.")
    sign_out(tab)

    sign_in_by_form(tab, "D", "a-password")
    tab.click("My results")
    expect tab.texts(css(".verdict"))
      == ["On the compared purposes, this workload held the score down by 0.60 stars."]
  })
}
