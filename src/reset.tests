import test_tabs { open_tab }
import server/scenarios { anonymous, checkpoint }
import ./account
import ./main { play }
import ./people
import ./scenes { hired, mailed_code, sign_in_by_form, signed_in }

test "a mailed link replaces a forgotten password, and works once" with scenarios, test_tabs {
  play(() => {
    (old_session, tab, since) = (hired("ann"), open_tab("/"), checkpoint())
    tab.click("Forgot your password?")
    tab.type("Email", "ann@example.com")
    tab.click("Send a link")
    code = mailed_code("ann", since)

    tab.visit("/reset#{code}")
    tab.type("Password", "another-password")
    tab.click("Set password")
    tab.click("Sign in with it")
    sign_in_by_form(tab, "ann", "another-password")
    expect tab.is_visible("Your account")
    expect old_session.send(Server.account.me()) fails e and e.kind is :signed_out
    expect anonymous().send(Server.reset.set_password(code, "a-third-password")) fails _
  })
}

test "an invitation still works after its reader switches to Korean" with scenarios, test_tabs {
  play(() => {
    since = checkpoint()
    signed_in("manager").send(Server.people.invite("ann", "ann@example.com", :clerk))
    tab = open_tab("/reset#{mailed_code("ann", since)}")
    tab.click("한국어")
    tab.type("비밀번호", "a-password")
    tab.click("비밀번호 설정")
    expect tab.is_visible("비밀번호가 설정되었습니다.")
  })
}
