import tasks
import test_tabs { css }
import server/scenarios { TestClient, anonymous, checkpoint, start }
import ./account
import ./main { play }
import ./people
import ./posts
import ./reset
import ../share/roles { Role }
import ./testing/accounts { id_of, invited, mailed_code, panel_member, researcher, signed_in }
import ./testing/requests { name_is_taken, renaming }
import ./testing/studies { placebo_study }

test "a coordinator invites another, demotes them, and disables them" with scenarios, test_tabs {
  play(() => {
    (office, since) = (signed_in("admin").open_tab("/"), checkpoint())
    office.click("People")
    office.type("Their name", "ann")
    office.type("Their email", "ann@example.com")
    office.type("Their role", "Coordinator")
    office.click("Invite")
    anonymous().send(Server.reset.set_password(mailed_code("ann", since), "a-password"))

    ann = signed_in("ann")
    expect ann.send(Server.people.list()).size == 2
    office.click("Change ann@example.com")
    office.click("Make a researcher")
    expect ann.send(Server.people.list()) fails e and e.kind is :forbidden
    office.click("Change ann@example.com")
    office.click("Disable")
    expect ann.send(Server.people.list()) fails e and e.kind is :signed_out
  })
}

test "withdrawing an invitation removes the person, and ends their link" with scenarios, test_tabs {
  play(() => {
    (coordinator, since) = (signed_in("admin"), checkpoint())
    coordinator.send(Server.people.invite("Ann", "ann@example.com", :panel))
    code = mailed_code("ann", since)
    office = coordinator.open_tab("/people")
    office.click("Change ann@example.com")
    office.click("Withdraw the invitation")
    expect office.texts(css(".people small")) == ["admin@example.com"]
    expect anonymous().send(Server.reset.set_password(code, "a-password")) fails e
      and e.message == "This link has been used or has expired."
  })
}

test "with no mail relay, nobody is invited or sent a link, but the forum works" with scenarios {
  play(() => {
    _ = placebo_study()
    start(["SMTP="])
    no_mail = "This site can't send email yet."
    expect signed_in("admin").send(Server.people.invite("Ann", "ann@example.com", :panel)) fails e
      and e.message == no_mail
    expect anonymous().send(Server.reset.send_link("ada@example.com")) fails e
      and e.message == no_mail
    expect names() == ["Study coordinator", "ada", "bola", "dayo"]

    ada = signed_in("ada")
    ada.send(Server.posts.reply(1, "Hello"))
    expect ada.send(Server.posts.in_discussion(1)).size == 2
  })
}

test "a researcher can't invite anyone, give a role or disable anyone" with scenarios {
  play(() => {
    ((ann, ann_id), (_, bo_id)) = (invited("ann", :researcher), invited("bo"))
    inviting = Server.people.invite("cy", "cy@example.com", :panel)
    expect ann.send(inviting) fails e and e.kind is :forbidden
    for id in [ann_id, bo_id] {
      expect ann.send(Server.people.set_role(id, :panel)) fails e and e.kind is :forbidden
      expect ann.send(Server.people.set_disabled(id, true)) fails e and e.kind is :forbidden
    }
  })
}

test "a coordinator can disable another, even the first, but not themselves" with scenarios {
  play(() => {
    ((ann, ann_id), first) = (invited("ann", :coordinator), signed_in("admin"))
    ann.send(Server.people.set_disabled(id_of(ann, "admin"), true))
    expect first.send(Server.people.list()) fails e and e.kind is :signed_out
    expect ann.send(Server.people.set_disabled(ann_id, true)) fails e and e.kind is :forbidden
  })
}

test "the coordinator is warned while the panel is too small to hide in" with scenarios, test_tabs {
  play(() => {
    coordinator = signed_in("admin")
    for name in ["bola", "dayo", "efe"] { _ = panel_member(name) }
    _ = researcher("ada")
    coordinator.send(Server.people.set_disabled(invited("femi").1, true))
    coordinator.send(Server.people.invite("gbenga", "gbenga@example.com", :panel))
    tab = coordinator.open_tab("/people")
    expect tab.has_text(css(".alert"), "The panel has 3 active members.")
    _ = panel_member("hauwa")
    tab.reload()
    expect tab.count(css(".alert")) == 0
  })
}

test "a panel member is quiet from exactly 30 days on, unless they're disabled" {
  (time, month) = (Moment.epoch(), Duration.from_ms(2_592_000_000))
  expect is_quiet(:panel, false, time, time + each(month, month * 1000))
  expect not is_quiet(:panel, false, time, time + each(month - 1ms, 0s, -month))
  expect not is_quiet(each(Role.researcher, :coordinator), false, time, time + month)
  expect not is_quiet(:panel, true, time, time + month)
  expect not is_quiet(:panel, false, none, time + month)
}

// ## Names

fn names() -> List<Text> {
  signed_in("admin").send(Server.people.list()).map(it => Text(it.name)).sorted()
}

test "nobody is renamed or invited to a name that someone else has" with scenarios, test_tabs {
  play(() => {
    (bola, dayo, coordinator) = (panel_member("bola"), panel_member("dayo"), signed_in("admin"))
    _ = bola.send(renaming("bola", "Bola Ade"))

    tab = dayo.open_tab("/account")
    tab.type("The name on your posts", "bola  ADE")
    tab.click("Change name")
    expect tab.is_visible(name_is_taken)

    office = coordinator.open_tab("/people")
    office.type("Their name", "Bola Ade")
    office.type("Their email", "ann@example.com")
    office.click("Invite")
    expect office.is_visible(name_is_taken)
    expect names() == ["Bola Ade", "Study coordinator", "dayo"]

    _ = dayo.send(renaming("dayo", "Bola A. Ade"))
    _ = bola.send(renaming("Bola Ade", "BOLA ADE"))
    expect names() == ["BOLA ADE", "Bola A. Ade", "Study coordinator"]
  })
}

test "names that differ only in their apostrophe are the same name" with scenarios {
  play(() => {
    (bola, dayo, coordinator) = (panel_member("bola"), panel_member("dayo"), signed_in("admin"))
    _ = bola.send(renaming("bola", "Sa’id"))
    for name in ["Sa'id", "Sa‘id", "SAʼID"] {
      expect dayo.send(renaming("dayo", name)) fails e and e.message == name_is_taken
      expect coordinator.send(Server.people.invite(name, "said@example.com", :panel)) fails e
        and e.message == name_is_taken
    }

    _ = bola.send(renaming("Sa’id", "Sa'id"))
    _ = dayo.send(renaming("dayo", "Said"))
  })
}

test "an invited or disabled account holds its name, and a name that's given up is free"
    with scenarios {
  play(() => {
    (bola, coordinator) = (panel_member("bola"), signed_in("admin"))
    coordinator.send(Server.people.set_disabled(invited("efe").1, true))
    coordinator.send(Server.people.invite("Ann", "ann@example.com", :panel))
    for name in ["Efe", "ann"] {
      expect bola.send(renaming("bola", name)) fails e and e.message == name_is_taken
    }

    coordinator.send(Server.people.withdraw(id_of(coordinator, "ann")))
    _ = bola.send(renaming("bola", "ann"))
    coordinator.send(Server.people.invite("Bola", "amy@example.com", :panel))
  })
}

test "inviting an address again sends a new link, unless it's under another's name" with scenarios {
  play(() => {
    (coordinator, first) = (signed_in("admin"), checkpoint())
    coordinator.send(Server.people.invite("Ann", "ann@example.com", :panel))
    first_code = mailed_code("ann", first)

    second = checkpoint()
    coordinator.send(Server.people.invite("Ann", "ann@example.com", :panel))
    second_code = mailed_code("ann", second)
    expect second_code != first_code

    expect coordinator.send(
      Server.people.invite("Study coordinator", "ann@example.com", :panel)
    ) fails e and e.message == name_is_taken
    anonymous().send(Server.reset.set_password(second_code, "a-password"))
    expect signed_in("ann").send(Server.account.me()).name == "Ann"
  })
}

test "each coordinator that the settings add gets a name that's free" with scenarios {
  play(() => {
    _ = panel_member("bola").send(renaming("bola", "study  COORDINATOR 2"))
    for (login, name) in [("second", "Study coordinator 3"), ("third", "Study coordinator 4")] {
      start(["ADMIN_EMAIL={login}@example.com"])
      me = signed_in(login).send(Server.account.me())
      expect me.name == name and Str(me.shown_name) == name and me.role is :coordinator
    }
  })
}

test "of three who ask for a name at the same moment, one gets it" with scenarios {
  play(() => {
    (bola, dayo, coordinator) = (panel_member("bola"), panel_member("dayo"), signed_in("admin"))
    simulate(only: [], () => {
      replies = tasks.map_index(3, i => match i {
        0 => bola.post_call(renaming("bola", "Ann"))
        1 => dayo.post_call(renaming("dayo", "Ann"))
        else => coordinator.post_call(Server.people.invite("Ann", "ann@example.com", :panel))
      })

      expect replies.count(it => it.status() == 200) == 1
      expect replies.count(it => it.contains(name_is_taken)) == 2
        and names().count(it => it == "Ann") == 1
    })
  })
}
