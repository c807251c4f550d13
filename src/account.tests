import test_tabs { css, open_tab }
import server/scenarios { anonymous, checkpoint, wait }
import ./lab { invited, signed_in }
import ./main { play }
import ./people
import ./tabs { sign_in_by_form }

test "signing in takes the right password, which its owner can change" with scenarios, test_tabs {
  play(() => {
    (_, tab) = (invited("ann"), open_tab("/"))
    sign_in_by_form(tab, "ann", "a-wrong-one")
    expect tab.is_visible("Those details don't match an account.")
    sign_in_by_form(tab, "ann", "a-password")
    tab.visit("/account")
    tab.type("Current password", "a-password")
    tab.type("New password", "another-password")
    tab.click("Change password")
    expect tab.is_visible("Your password has been changed.")
  })
}

test "the sign-in screen says to ask for an invitation, and offers no account"
    with scenarios, test_tabs {
  play(() => {
    tab = open_tab("/")
    expect tab.is_visible("New to the lab? Ask the head conservator to invite you.")
    expect tab.texts(css(".sign-in :is(button, a)")) == ["Sign in", "Forgot your password?"]
  })
}

test "a call to join is refused, with or without a code, and sends no mail" with scenarios {
  play(() => {
    (since, code) = (checkpoint(), each("null", `""`, `"k7qm-2x9d-ht4b"`))

    // The call is spelled out, since `Server.account.join` would follow a change to its names.
    who = `"name":"Bo","email":"bo@example.com","password":"a-password"`
    reply = anonymous().post("/_calls/account/join", "\{{who},\"code\":{code}}")
    expect reply.status() == 403 and reply.text_at("message") == "You need an invitation to join."

    wait(20s)
    expect since.outgoing_calls("MAIL bo@example.com").is_empty()
    expect anonymous().send(Server.account.sign_in("bo@example.com", "a-password")) fails _
  })
}

test "the first head conservator puts in their own name, and signs out" with scenarios, test_tabs {
  play(() => {
    tab = signed_in("head").open_tab("/account")
    tab.type("Your name", "Elena Ferri")
    tab.click("Save name")
    expect tab.texts(css(".who strong")) == ["Elena Ferri"]
    tab.click("Your account")
    tab.click("Sign out")
    expect tab.is_visible("The gentlest cleaning that works.")
    expect tab.is_visible("Sign in") and not tab.is_visible("Elena Ferri")
  })
}

test "nobody can take a colleague's name" with scenarios, test_tabs {
  play(() => {
    (_, tab) = (invited("Anna Ricci"), invited("Rosa").open_tab("/account"))
    taken = "Someone in the lab already has that name. Add an initial."
    tab.type("Your name", "anna  ricci")
    tab.click("Save name")
    expect tab.has_text(css("main"), taken)

    inviting = Server.people.invite("Anna Ricci", "other@example.com", :restorer)
    expect signed_in("head").send(inviting) fails e and e.message == taken
  })
}
