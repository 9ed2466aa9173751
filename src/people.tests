import test_tabs { BrowserTab, css, open_tab }
import server/scenarios { TestClient, anonymous, checkpoint }
import ./account { mailed_code, set_password_by_form, sign_in_by_form, signed_in }
import ./main { play }
import ./people
import ./reset
import ./roles { Role }

// Has the manager invite someone, who chooses a password and signs in.
//
// `Server.FILE.NAME(…)` makes the call that the page would. A client's `send` sends it and returns
// the result, or fails as it would on the page. `post_call` returns the whole reply.
pub fn invited(name: Str, role: Role = :producer) -> TestClient {
  (manager, since) = (signed_in("manager"), checkpoint())
  manager.send(Server.people.invite(name, "{name}@example.com", role))
  anonymous().send(Server.reset.set_password(mailed_code(name, since), "a-password"))
  signed_in(name)
}

pub fn id_of(staff: TestClient, name: Str) -> Text {
  everyone = staff.send(Server.people.list())
  copy (everyone.first_where(it => it.email == "{name}@example.com") else panic("not listed")).id
}

// Returns the code that they're mailed.
pub fn invite_by_form(office: BrowserTab, name: Str, role: Role) -> Text {
  since = checkpoint()
  office.type("Their name", name)
  office.type("Their email", "{name}@example.com")
  office.type("Their role", role.name)
  office.click("Invite")
  mailed_code(name, since)
}

test "a manager invites another, demotes them, and disables them" with scenarios, test_tabs {
  play(() => {
    office = signed_in("manager").open_tab("/account")
    office.click("People")
    code = invite_by_form(office, "ann", :manager)
    anonymous().send(Server.reset.set_password(code, "a-password"))

    ann = signed_in("ann")
    expect ann.send(Server.people.list()).size == 2
    office.click("Make ann@example.com producer")
    expect ann.send(Server.people.list()) fails e and e.kind is :forbidden
    office.click("Disable ann@example.com")
    office.click("Disable them")
    expect ann.send(Server.people.list()) fails e and e.kind is :signed_out
  })
}

test "a visitor needs an invitation, and one that's deleted can be sent afresh"
    with scenarios, test_tabs {
  play(() => {
    tab = open_tab("/")
    expect tab.texts(css("button")) == ["Sign in"]
    expect tab.is_visible("New here? Ask the studio manager for an invitation.")

    office = signed_in("manager").open_tab("/people")
    deleted_code = invite_by_form(office, "di", :producer)
    office.click("Delete di@example.com")
    expect office.texts(css("main li small")) == ["manager · manager@example.com"]
    set_password_by_form(tab, deleted_code, "a-password")
    expect tab.is_visible("This link has been used or has expired.")

    set_password_by_form(tab, invite_by_form(office, "di", :producer), "a-password")
    tab.click("Sign in with it")
    sign_in_by_form(tab, "di", "a-password")
    expect tab.texts(css("nav a")) == ["Calendar", "My holds", "Challenges", "Activity"]
  })
}

test "a producer can't invite anyone, promote themselves or disable a rival" with scenarios {
  play(() => {
    (ann, _, manager) = (invited("ann"), invited("bo"), signed_in("manager"))
    (ann_id, bo_id) = (id_of(manager, "ann"), id_of(manager, "bo"))
    inviting = Server.people.invite("cy", "cy@example.com", :producer)
    expect ann.send(inviting) fails e and e.kind is :forbidden
    expect ann.send(Server.people.set_role(ann_id, :manager)) fails e and e.kind is :forbidden
    expect ann.send(Server.people.set_disabled(bo_id, true)) fails e and e.kind is :forbidden
  })
}

test "a manager can disable another, even the first, but not themselves" with scenarios {
  play(() => {
    (ann, first) = (invited("ann", :manager), signed_in("manager"))
    ann_id = id_of(first, "ann")
    ann.send(Server.people.set_disabled(id_of(ann, "manager"), true))
    expect first.send(Server.people.list()) fails e and e.kind is :signed_out
    expect ann.send(Server.people.set_disabled(ann_id, true)) fails e and e.kind is :forbidden
  })
}
