import test_tabs { css, open_tab }
import server/scenarios { anonymous, checkpoint }
import ./crews
import ./example
import ./main { play }
import ./testing/accounts {
  as_seen, invited, joined, mailed_code, post_join, sign_in_by_form, signed_in, surveyor,
}

test "signing in takes the right password, which its owner can change" with scenarios, test_tabs {
  play(() => {
    (_, tab) = (joined("ann"), open_tab("/"))
    sign_in_by_form(tab, "ann", "a-wrong-one")
    expect tab.is_visible("Those details don't match an account.")
    sign_in_by_form(tab, "ann", "a-password")
    tab.visit("/account")
    tab.type("Current password", "a-password")
    tab.type("New password", "another-password")
    tab.click("Change password")
    expect tab.is_visible("Your password has been changed.")
  })
}

test "someone joins by the form, if anyone may, and then waits for a chief"
    with scenarios, test_tabs {
  play(() => {
    tab = open_tab("/")
    expect tab.is_visible("Create an account") == anyone_may_join
    if not anyone_may_join { return }

    tab.click("Create an account")
    tab.type("Email", "ann@example.com")
    tab.type("Name", "Ann Okafor")
    tab.type("Password", "a-password")
    since = checkpoint()
    tab.click("Join")
    tab.type("Code", mailed_code("ann", since))
    tab.click("Join")
    expect tab.is_visible("You're not in a crew yet")
    expect signed_in("ann").send(Server.account.me()).name == "Ann Okafor"
  })
}

test "nobody joins without the code that was mailed to their address" with scenarios {
  play(() => {
    since = checkpoint()
    _ = post_join("ann", none)
    code = if anyone_may_join { mailed_code("ann", since) } else { "" }
    refusal = if anyone_may_join { "That code is wrong" } else { "You need an invitation" }
    expect post_join("bo", code).contains(refusal)
    expect anonymous().send(Server.account.sign_in("bo@example.com", "a-password")) fails _
  })
}

test "a newcomer or a chief changes their own name" with scenarios, test_tabs {
  play(() => {
    ann = if each(true, false) { joined("ann") } else { invited("ann", :chief).0 }
    tab = ann.open_tab("/account")
    tab.type("Name", "Ann Okafor")
    tab.click("Save name")
    expect ann.send(Server.account.me()).name == "Ann Okafor"
  })
}

test "a surveyor who has been let in is shown their name, and told to ask a chief"
    with scenarios, test_tabs {
  play(() => {
    chief = signed_in("chief")
    ann = surveyor(chief, "ann", "Day shift")
    if each(false, true) { chief.send(Server.crews.assign(as_seen(chief, "ann"), none)) }
    tab = ann.open_tab("/account")
    expect tab.texts(css("main strong")) == ["ann"] and not tab.is_visible("Save name")
    expect tab.is_visible("It's shown beside your readings. To change it, ask a chief surveyor.")
  })
}

test "a visitor is welcomed with a loop that fails, and sees no survey" with scenarios, test_tabs {
  play(() => {
    tab = open_tab("/surveys/{signed_in("chief").send(Server.example.load())}")
    expect tab.texts(css(".misclosure")) == ["+40"]
      and tab.texts(css(".suspect text")) == ["4", "3"]
    expect not tab.screen().contains("Heron")
    sign_in_by_form(tab, "chief", "a-password")
    expect tab.is_visible("2 of 5 loops fail")
  })
}
