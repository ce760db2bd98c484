import calls { ExportCall }
import test_tabs { BrowserTab, css, open_tab }
import server/scenarios {
  Checkpoint, Reply, TestClient, anonymous, as_user, becomes_true, checkpoint, last_as_reply, start,
}
import ./main { play }
import ./people
import ./testing/accounts { id_of, invited, mailed_code, sign_in_by_form, signed_in }
import ./testing/requests { starting }
import ./testing/studies { placebo_study }

pub fn joined(name: Str) -> TestClient {
  if not anyone_may_join { return invited(name).0 }
  since = checkpoint()
  _ = post_join(name, none)
  as_user(name).with_login(post_join(name, mailed_code(name, since)))
}

fn post_join(name: Str, code: Text?) -> Reply {
  anonymous().post_call(Server.account.join(name, "{name}@example.com", "a-password", code))
}

pub fn join_by_form(tab: BrowserTab, name: Str) {
  if not anyone_may_join {
    _ = invited(name)
    return sign_in_by_form(tab, name, "a-password")
  }

  tab.click("Create an account")
  tab.type("Email", "{name}@example.com")
  tab.type("Name", name)
  tab.type("Password", "a-password")
  since = checkpoint()
  tab.click("Join")
  tab.type("Code", mailed_code(name, since))
  tab.click("Join")
}

test "signing in takes the right password, which its owner can change" with scenarios, test_tabs {
  play(() => {
    (_, tab) = (joined("ann"), open_tab("/"))
    sign_in_by_form(tab, "ann", "a-wrong-one")
    expect tab.is_visible("Those details don't match an account.")
    sign_in_by_form(tab, "ann", "a-password")
    tab.visit("/account")
    tab.type("Current password", "a-password")
    tab.type("New password", "another-password")
    tab.click("Change password")
    expect tab.is_visible("Your password has been changed.")
  })
}

test "nobody joins without the code that was mailed to their address" with scenarios {
  play(() => {
    since = checkpoint()
    _ = post_join("ann", none)
    code = if anyone_may_join { mailed_code("ann", since) } else { "" }
    refusal = if anyone_may_join { "That code is wrong" } else { "You need an invitation" }
    expect post_join("bo", code).contains(refusal)
    expect anonymous().send(Server.account.sign_in("bo@example.com", "a-password")) fails _
  })
}

test "a request to join is refused, with or without a mail relay" with scenarios {
  has_relay = each(true, false)
  play(() => {
    if not has_relay { start(["SMTP="]) }
    expect anonymous()
        .send(Server.account.join("ann", "ann@example.com", "a-password", none)) fails e
      and e.kind is :forbidden
      and e.message == "You need an invitation to join."
  })
}

test "the first coordinator gives their name, and their posts show it" with scenarios, test_tabs {
  play(() => {
    coordinator = signed_in("admin")
    _ = coordinator.send(starting("Welcome", "Thank you for joining."))
    tab = coordinator.open_tab("/account")
    tab.type("The name on your posts", "Dr Amina Bello")
    tab.click("Change name")
    tab.visit("/discussions/1")
    expect tab.texts(css(".post strong")) == ["Dr Amina Bello"]
  })
}

test "a session that ends asks for a sign-in, and the typing is still there after it"
    with scenarios, test_tabs {
  play(() => {
    (study, coordinator) = (placebo_study(), signed_in("admin"))
    bola_id = id_of(coordinator, "bola")
    tab = study.bola.open_tab("/discussions/1")
    tab.type("Your reply", "Thank you")
    coordinator.send(Server.people.set_disabled(bola_id, true))
    expect becomes_true(5s, () => tab.title() == "Sign in again")
    expect tab.is_visible("Your session has ended.")

    coordinator.send(Server.people.set_disabled(bola_id, false))
    sign_in_by_form(tab, "bola", "a-password")
    expect tab.title() == "Placebo plans" and not tab.is_visible("Your session has ended.")
    expect tab.value("Your reply") == "Thank you"
  })
}
