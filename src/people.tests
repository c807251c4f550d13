import test_tabs { css }
import server/scenarios { anonymous, checkpoint, start }
import ./account
import ./lab { email_of, id_of, invited, mailed_code, signed_in }
import ./main { play }
import ./people
import ./reset
import ./roles { Role }

test "the head invites a conservator, demotes them, and disables them" with scenarios, test_tabs {
  play(() => {
    (office, since) = (signed_in("head").open_tab("/"), checkpoint())
    office.click("People")
    office.click("Invite someone")
    office.type("Their name", "Anna")
    office.type("Their email", "anna@example.com")
    office.type("Their role", "conservator")
    office.click("Invite")
    expect office.texts(css("tbody .badge")) == ["Invited"]
    anonymous().send(Server.reset.set_password(mailed_code("anna", since), "a-password"))

    anna = signed_in("anna")
    expect anna.send(Server.account.me()).may_inspect
    office.click("Change anna@example.com")
    office.click("Make restorer")
    expect not anna.send(Server.account.me()).may_inspect
    office.click("Change anna@example.com")
    office.click("Disable")
    expect anna.send(Server.account.me()) fails e and e.kind is :signed_out
  })
}

test "a withdrawn invitation ends its link, and frees its name and address"
    with scenarios, test_tabs {
  play(() => {
    (head, since) = (signed_in("head"), checkpoint())
    head.send(Server.people.invite("Anna", "anna@example.com", :restorer))
    code = mailed_code("Anna", since)
    office = head.open_tab("/people")
    office.click("Change anna@example.com")
    office.click("Withdraw the invitation")
    expect office.count(css("tbody tr")) == 1 and not office.has_text(css("tbody"), "Anna")
    expect anonymous().send(Server.reset.set_password(code, "a-password")) fails _
    expect anonymous().send(Server.account.sign_in("anna@example.com", "a-password")) fails _
    expect invited("Anna").send(Server.account.me()).name == "Anna"
  })
}

test "nobody but the head can list people, invite them or give a role" with scenarios, test_tabs {
  play(() => {
    anna = invited("anna", each(Role.restorer, Role.conservator))
    anna_id = id_of(signed_in("head"), "anna")
    expect not anna.open_tab("/").is_visible("People")
    expect anna.send(Server.people.list()) fails e and e.kind is :forbidden
    expect anna.send(Server.people.set_role(anna_id, :head)) fails e and e.kind is :forbidden
    expect anna.send(Server.people.invite("cy", "cy@example.com", :restorer)) fails e
      and e.kind is :forbidden
  })
}

test "one head can disable another, even the first, but not themselves" with scenarios {
  play(() => {
    (anna, first) = (invited("anna", :head), signed_in("head"))
    anna.send(Server.people.set_disabled(id_of(anna, "head"), true))
    expect first.send(Server.people.list()) fails e and e.kind is :signed_out
    expect anna.send(Server.people.set_disabled(id_of(anna, "anna"), true)) fails e
      and e.kind is :forbidden
  })
}

test "each head that ADMIN_EMAIL adds has a name of their own" with scenarios {
  play(() => {
    for name in ["second", "third"] { start(["ADMIN_EMAIL={email_of(name)}"]) }
    expect ["head", "second", "third"].map(
      name => copy signed_in(name).send(Server.account.me()).name
    ) == ["Head conservator", "Head conservator 2", "Head conservator 3"]
  })
}
