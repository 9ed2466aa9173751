// Scenes get their users from `signed_in`, and from `invited` in people.tests.
import test_tabs { BrowserTab, open_tab }
import server/scenarios {
  Checkpoint, TestClient, anonymous, as_user, becomes_true, checkpoint, wait,
}
import ./inbox { links_to, mail_to }
import ./main { play }
import ./people { invited }

// Returns the code that ends the newest link that was mailed to them.
pub fn mailed_code(name: Str, since: Checkpoint) -> Text {
  expect becomes_true(20s, () => not links_to(name, since).is_empty())
  link = links_to(name, since).pop() else never
  Text(link.cut('#').1 else panic("that link has no code"))
}

// The settings in `play` add a manager, who is `signed_in("manager")`.
pub fn signed_in(name: Str) -> TestClient {
  signing_in = Server.account.sign_in("{name}@example.com", "a-password")
  as_user(name).with_login(anonymous().post_call(signing_in))
}

pub fn sign_in_by_form(tab: BrowserTab, name: Str, password: Str) {
  tab.type("Email", "{name}@example.com")
  tab.type("Password", password)
  tab.click("Sign in")
}

pub fn set_password_by_form(tab: BrowserTab, code: Str, password: Str) {
  tab.visit("/reset#{code}")
  tab.type("Password", password)
  tab.click("Set password")
}

test "signing in takes the right password, which its owner can change" with scenarios, test_tabs {
  play(() => {
    (_, tab) = (invited("ann"), open_tab("/"))
    sign_in_by_form(tab, "ann", "a-wrong-one")
    expect tab.is_visible("Those details don't match an account.")
    sign_in_by_form(tab, "ann", "a-password")
    tab.visit("/account")
    tab.type("Current password", "a-password")
    tab.type("New password", "another-password")
    tab.click("Change password")
    expect tab.is_visible("Your password has been changed.")
  })
}

test "nobody gets an account without an invitation" with scenarios {
  play(() => {
    since = checkpoint()
    joining = Server.account.join("Ann", "ann@example.com", "a-password", none)
    expect anonymous().send(joining) fails e and e.message == "You need an invitation to join."

    // This is written out, so that it would notice if a field's name changed.
    body = `{"name": "Ann", "email": "ann@example.com", "password": "a-password", "code": ""}`
    reply = anonymous().post("/_calls/account/join", body)
    expect reply.status() == 403 and reply.contains("You need an invitation to join.")

    wait(1m)
    expect mail_to("ann", since).is_empty()
    expect anonymous().send(Server.account.sign_in("ann@example.com", "a-password")) fails _
  })
}
