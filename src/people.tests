import test_tabs { css }
import server/scenarios { TestClient, anonymous, checkpoint, start }
import ./account { email_of, mailed_code, signed_in }
import ./main { play }
import ./people
import ./reset
import ./roles { Role }

// Returns someone whom the head conservator has invited, and their account's id.
pub fn invited(name: Str, role: Role = :restorer) -> (TestClient, Text) {
  (head, since) = (signed_in("head"), checkpoint())
  head.send(Server.people.invite(name, email_of(name), role))
  anonymous().send(Server.reset.set_password(mailed_code(name, since), "a-password"))
  (signed_in(name), id_of(head, name))
}

pub fn id_of(head: TestClient, name: Str) -> Text {
  everyone = head.send(Server.people.list())
  copy (everyone.first_where(it => it.email == email_of(name)) else panic("not listed")).id
}

test "the head invites a conservator, demotes them, and disables them" with scenarios, test_tabs {
  play(() => {
    (office, since) = (signed_in("head").open_tab("/"), checkpoint())
    office.click("People")
    office.click("Invite someone")
    office.type("Their name", "Anna")
    office.type("Their email", "anna@example.com")
    office.type("Their role", "conservator")
    office.click("Invite")
    expect office.texts(css("tbody .badge")) == ["Invited"]
    anonymous().send(Server.reset.set_password(mailed_code("anna", since), "a-password"))

    anna = signed_in("anna")
    expect anna.send(Server.account.me()).may_inspect
    office.click("Change anna@example.com")
    office.click("Make restorer")
    expect not anna.send(Server.account.me()).may_inspect
    office.click("Change anna@example.com")
    office.click("Disable")
    expect anna.send(Server.account.me()) fails e and e.kind is :signed_out
  })
}

test "nobody but the head can list people, invite them or give a role" with scenarios, test_tabs {
  play(() => {
    (anna, anna_id) = invited("anna", each(Role.restorer, Role.conservator))
    expect not anna.open_tab("/").is_visible("People")
    expect anna.send(Server.people.list()) fails e and e.kind is :forbidden
    expect anna.send(Server.people.set_role(anna_id, :head)) fails e and e.kind is :forbidden
    expect anna.send(Server.people.invite("cy", "cy@example.com", :restorer)) fails e
      and e.kind is :forbidden
  })
}

test "one head can disable another, even the first, but not themselves" with scenarios {
  play(() => {
    ((anna, anna_id), first) = (invited("anna", :head), signed_in("head"))
    anna.send(Server.people.set_disabled(id_of(anna, "head"), true))
    expect first.send(Server.people.list()) fails e and e.kind is :signed_out
    expect anna.send(Server.people.set_disabled(anna_id, true)) fails e and e.kind is :forbidden
  })
}

test "each head that ADMIN_EMAIL adds has a name of their own" with scenarios {
  play(() => {
    for name in ["second", "third"] { start(["ADMIN_EMAIL={email_of(name)}"]) }
    expect ["head", "second", "third"].map(
      name => copy signed_in(name).send(Server.account.me()).name
    ) == ["Head conservator", "Head conservator 2", "Head conservator 3"]
  })
}
