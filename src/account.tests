import test_tabs { css, open_tab }
import server/scenarios { Reply, anonymous, checkpoint }
import ./lab { email_of, invited, mailed_code, signed_in }
import ./main { play }
import ./people
import ./tabs { sign_in_by_form }

fn post_join(name: Str, code: Text?) -> Reply {
  anonymous().post_call(Server.account.join(name, email_of(name), "a-password", code))
}

test "signing in takes the right password, which its owner can change" with scenarios, test_tabs {
  play(() => {
    (_, tab) = (invited("ann"), open_tab("/"))
    sign_in_by_form(tab, "ann", "a-wrong-one")
    expect tab.is_visible("Those details don't match an account.")
    sign_in_by_form(tab, "ann", "a-password")
    tab.visit("/account")
    tab.type("Current password", "a-password")
    tab.type("New password", "another-password")
    tab.click("Change password")
    expect tab.is_visible("Your password has been changed.")
  })
}

test "the sign-in screen says to ask for an invitation, and offers no account"
    with scenarios, test_tabs {
  play(() => {
    tab = open_tab("/")
    expect tab.is_visible("New to the lab? Ask the head conservator to invite you.")
    expect tab.texts(css(".sign-in :is(button, a)")) == ["Sign in", "Forgot your password?"]
  })
}

test "nobody joins without the code that was mailed to their address" with scenarios {
  play(() => {
    since = checkpoint()
    _ = post_join("ann", none)
    code = if anyone_may_join { mailed_code("ann", since) } else { "" }
    refusal = if anyone_may_join { "That code is wrong" } else { "You need an invitation" }
    expect post_join("bo", code).contains(refusal)
    expect anonymous().send(Server.account.sign_in("bo@example.com", "a-password")) fails _
  })
}

test "the first head conservator puts in their own name, and signs out" with scenarios, test_tabs {
  play(() => {
    tab = signed_in("head").open_tab("/account")
    tab.type("Your name", "Elena Ferri")
    tab.click("Save name")
    expect tab.texts(css(".who strong")) == ["Elena Ferri"]
    tab.click("Your account")
    tab.click("Sign out")
    expect tab.is_visible("The gentlest cleaning that works.")
    expect tab.is_visible("Sign in") and not tab.is_visible("Elena Ferri")
  })
}

test "nobody can take a colleague's name" with scenarios, test_tabs {
  play(() => {
    (_, tab) = (invited("Anna Ricci"), invited("Rosa").open_tab("/account"))
    taken = "Someone in the lab already has that name. Add an initial."
    tab.type("Your name", "anna  ricci")
    tab.click("Save name")
    expect tab.has_text(css("main"), taken)

    inviting = Server.people.invite("Anna Ricci", "other@example.com", :restorer)
    expect signed_in("head").send(inviting) fails e and e.message == taken
  })
}
