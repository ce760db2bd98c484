import test_tabs { css, open_tab }
import server/scenarios { anonymous, becomes_true, start }
import ./main { play }
import ./people
import ./testing/accounts { id_of, panel_member, sign_in_by_form, signed_in }
import ./testing/requests { starting }
import ./testing/studies { placebo_study }

test "signing in takes the right password, which its owner can change" with scenarios, test_tabs {
  play(() => {
    (_, tab) = (panel_member("ann"), open_tab("/"))
    sign_in_by_form(tab, "ann", "a-wrong-one")
    expect tab.is_visible("Those details don't match an account.")
    sign_in_by_form(tab, "ann", "a-password")
    tab.visit("/account")
    tab.type("Current password", "a-password")
    tab.type("New password", "another-password")
    tab.click("Change password")
    expect tab.is_visible("Your password has been changed.")
  })
}

test "a request to join is refused, with or without a mail relay" with scenarios {
  has_relay = each(true, false)
  play(() => {
    if not has_relay { start(["SMTP="]) }

    // It's written out, since `Server.account.join` would follow a change to the parameters' names.
    request = `{"name":"bo","email":"bo@example.com","password":"a-password"`
    for ending in [`}`, `,"code":""}`] {
      reply = anonymous().post("/_calls/account/join", "{request}{ending}")
      expect reply.status() == 403 and reply.text_at("message") == "You need an invitation to join."
    }

    expect anonymous().send(Server.account.sign_in("bo@example.com", "a-password")) fails _
  })
}

test "the first coordinator gives their name, and their posts show it" with scenarios, test_tabs {
  play(() => {
    coordinator = signed_in("admin")
    _ = coordinator.send(starting("Welcome", "Thank you for joining."))
    tab = coordinator.open_tab("/account")
    tab.type("The name on your posts", "Dr Amina Bello")
    tab.click("Change name")
    tab.visit("/discussions/1")
    expect tab.texts(css(".post strong")) == ["Dr Amina Bello"]
  })
}

test "a session that ends asks for a sign-in, and the typing is still there after it"
    with scenarios, test_tabs {
  play(() => {
    (study, coordinator) = (placebo_study(), signed_in("admin"))
    bola_id = id_of(coordinator, "bola")
    tab = study.bola.open_tab("/discussions/1")
    tab.type("Your reply", "Thank you")
    coordinator.send(Server.people.set_disabled(bola_id, true))
    expect becomes_true(5s, () => tab.title() == "Sign in again")
    expect tab.is_visible("Your session has ended.")

    coordinator.send(Server.people.set_disabled(bola_id, false))
    sign_in_by_form(tab, "bola", "a-password")
    expect tab.title() == "Placebo plans" and not tab.is_visible("Your session has ended.")
    expect tab.value("Your reply") == "Thank you"
  })
}
