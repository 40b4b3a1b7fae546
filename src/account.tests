import test_tabs { css, open_tab }
import server/scenarios { anonymous, checkpoint }
import ./mailbox { mail_since }
import ./main { play }
import ./page_steps { sign_in_by_form }
import ./village { invited }

test "signing in takes the right password, which its owner can change" with scenarios, test_tabs {
  play(() => {
    (_, tab) = (invited("ann"), open_tab("/"))
    sign_in_by_form(tab, "ann", "a-wrong-one")
    expect tab.is_visible("Those details don't match an account.")
    sign_in_by_form(tab, "ann", "a-password")
    tab.visit("/account")
    tab.type("Current password", "a-password")
    tab.type("New password", "another-password")
    tab.click("Change password")
    expect tab.is_visible("Your password has been changed.")
  })
}

test "a visitor is offered no way to join, and a direct call is refused" with scenarios, test_tabs {
  play(() => {
    (tab, since) = (open_tab("/"), checkpoint())
    expect tab.texts(css("button, a")) == ["Sign in", "Forgot your password?"]

    al = `{"name":"Al","email":"al@example.com","password":"a-password","code":CODE}`
    reply = anonymous().post("/_calls/account/join", al.replace("CODE", each("null", `"123456"`)))
    expect reply.status() == 403 and reply.text_at("message") == "You need an invitation to join."
    expect anonymous().send(Server.account.sign_in("al@example.com", "a-password")) fails _
    expect mail_since(since).is_empty()
  })
}
