// When each person last took part, as the coordinator's People screen has it.
import calls { Edit, ExportCall, Seen }
import tasks
import test_tabs { BrowserTab, css }
import time
import server/scenarios { anonymous, kill, move_clock, start, wait }
import ./main { play }
import ./marks
import ./people
import ./posts { Body, Writing }
import ./testing/accounts { clock_of, id_of, panel_member, researcher, signed_in, times }
import ./testing/requests {
  approving, editing_reply, proposing, removing_reply, renaming, sending_back, starting,
  withdrawing,
}
import ./testing/studies { Study, dummy, placebo_study, study_of }

with scenarios

// A scene starts on 1 March, just after 09:00.
fn wait_until(clock: Str, day: Int = 1) {
  moment = time.parse("2027-03-{day.zero_pad(2)}T{clock}:00Z") else never
  wait(moment - Clock.now())
}

// Ada started a discussion at 10:00. Efe is a researcher too.
fn study_at_ten() -> Study {
  _ = researcher("efe")
  wait_until("10:00")
  study_of("Half of the cohort gets a placebo.")
}

// Bola also replied at 11:00.
fn study_at_eleven() -> Study {
  study = study_at_ten()
  wait_until("11:00")
  study.bola.send(Server.posts.reply(1, "Hello"))
  study
}

test "each person's row says when they last took part, as a post would" with test_tabs {
  play(() => {
    _ = study_at_eleven()
    expect times() == ["ada 10:00", "bola 11:00"]

    wait_until("11:06")
    tab = signed_in("admin").open_tab("/discussions/1")
    on_posts = tab.texts(css(".post time"))
    tab.click("People")
    expect tab.texts(css(".people time")) == on_posts
    expect tab.texts(css(".people .row")).map(row => Text(row.cut(' ').0))
      == ["Study", "ada", "efe", "bola", "dayo"]
    expect tab.texts(css(".took-part")) == [
      "Hasn't taken part yet",
      "Last took part 1 hour ago",
      "Hasn't taken part yet",
      "Last took part 6 minutes ago",
      "Hasn't taken part yet",
    ]
    expect not tab.is_visible("Quiet")
  })
}

test "an edit and a removal count, but not an unchanged save, a sign-in, reading or a rename" {
  play(() => {
    study = study_at_eleven()
    wait_until("12:00")
    _ = study.bola.send(editing_reply("Hello", "Good day"))
    expect times() == ["ada 10:00", "bola 12:00"]

    wait_until("13:00")
    _ = study.bola.send(editing_reply("Good day", "Good day"))
    expect study.bola.post("/_calls/sign_out", "").status() == 204
    bola = signed_in("bola")
    expect clock_of(bola.send(Server.posts.in_discussion(1))[1].written_at) == "11:00"
    _ = bola.send(renaming("bola", "Bola Ade"))
    expect times() == ["ada 10:00", "bola 12:00"]

    wait_until("14:00")
    bola.send(removing_reply("Good day"))
    kill()
    start([])
    expect times() == ["ada 10:00", "bola 14:00"]

    wait_until("15:00")
    bola.send(removing_reply("Good day"))
    expect times() == ["ada 10:00", "bola 14:00"]
  })
}

test "removing another's post counts for the coordinator alone, and managing accounts for nobody" {
  play(() => {
    (_, coordinator) = (study_at_eleven(), signed_in("admin"))
    wait_until("12:00")
    coordinator.send(removing_reply("Hello"))
    expect times() == ["ada 10:00", "admin 12:00", "bola 11:00"]

    wait_until("13:00")
    coordinator.send(Server.people.set_role(id_of(coordinator, "bola"), :researcher))
    coordinator.send(Server.people.invite("Femi", "femi@example.com", :panel))
    expect times() == ["ada 10:00", "admin 12:00", "bola 11:00"]
  })
}

test "writing, rewriting or withdrawing an explanation counts, and a refused reply doesn't" {
  play(() => {
    study = study_at_ten()
    study.block("placebo")
    wait_until("11:00")
    expect study.ada.send(Server.posts.reply(1, "Take the placebo")) fails e and e.kind is :invalid
    expect times() == ["ada 10:00"]

    wait_until("12:00")
    _ = study.ada.send(proposing("placebo", dummy))
    wait_until("13:00")
    _ = signed_in("efe").send(proposing("placebo", "A pretend pill.", was: dummy))
    expect times() == ["ada 12:00", "efe 13:00"]

    wait_until("14:00")
    study.ada.send(withdrawing("placebo", "A pretend pill."))
    expect times() == ["ada 14:00", "efe 13:00"]
  })
}

test "sending an explanation again as it stands only counts once it has been sent back" {
  play(() => {
    (study, efe) = (study_at_ten(), signed_in("efe"))
    study.block("placebo")
    _ = study.ada.send(proposing("placebo", dummy))
    wait_until("11:00")
    for sender in [copy study.ada, copy efe] {
      _ = sender.send(proposing("placebo", dummy, was: dummy))
    }

    expect times() == ["ada 10:00"]

    study.bola.send(sending_back("placebo", dummy))
    _ = efe.send(proposing("placebo", dummy, was: dummy))
    expect times() == ["ada 10:00", "efe 11:00"]
  })
}

test "marking, unmarking, sending back and approving don't count, since they're secret" {
  play(() => {
    study = study_at_eleven()
    wait_until("12:00")
    for word in ["placebo", "cohort"] {
      study.block(word)
      _ = study.ada.send(proposing(word, dummy))
    }

    wait_until("13:00")
    study.dayo.send(Server.marks.take_back("placebo"))
    study.dayo.send(sending_back("cohort", dummy))
    study.bola.send(approving("placebo", dummy))
    expect times() == ["ada 12:00", "bola 11:00"]
  })
}

test "a time doesn't go back with the server's clock" {
  play(() => {
    study = study_at_eleven()
    wait_until("12:00")
    _ = study.bola.send(editing_reply("Hello", "Good day"))
    move_clock(-150m)
    for author in [copy study.ada, copy study.bola] { author.send(Server.posts.reply(1, "Early")) }
    study.ada.send(removing_reply("Early", position: 3))
    study.bola.send(removing_reply("Early", position: 4))
    expect clock_of(study.ada.send(Server.posts.in_discussion(1))[3].written_at) == "09:30"
    expect times() == ["ada 10:00", "bola 12:00"]
  })
}

test "when two remove a post at once, it counts for just one of them" {
  play(() => {
    (study, coordinator) = (placebo_study(), signed_in("admin"))
    study.bola.send(Server.posts.reply(1, "Hello"))
    move_clock(1h)
    simulate(only: [], () => {
      replies = tasks.map_index(3, i => match i {
        0 => study.bola.post_call(removing_reply("Hello"))
        1 => coordinator.post_call(removing_reply("Hello"))
        else => study.dayo.post_call(Server.posts.reply(1, "Hello"))
      })

      expect replies.all(it => it.status() == 200)
      after = times()
      expect after == ["ada 09:00", "bola 10:00", "dayo 10:00"]
        or after == ["ada 09:00", "admin 10:00", "bola 09:00", "dayo 10:00"]
    })
  })
}

test "nobody but a coordinator is sent a time, not even its owner" with test_tabs {
  play(() => {
    study = study_at_eleven()
    wait_until("12:00")
    _ = study.bola.send(editing_reply("Hello", "Good day"))
    wait_until("13:00")
    expect signed_in("admin").open_tab("/people").received_text().contains("T12:00")
    expect anonymous().send(Server.people.list()) fails e and e.kind is :signed_out
    for reader in [copy study.ada, copy study.bola, copy study.dayo] {
      expect reader.send(Server.people.list()) fails e and e.kind is :forbidden
      tab = reader.open_tab("/people")
      for path in ["/", "/discussions/1", "/account"] { tab.visit(path) }
      expect tab.received_text().contains("T11:00") and not tab.received_text().contains("T12:00")
    }
  })
}

// ## Who is quiet

fn quiet_on(tab: BrowserTab) -> List<Text> {
  tab.texts(css(".people .row"))
    .filter(row => row.contains("Quiet"))
    .map(row => Text(row.cut(' ').0))
}

test "a panel member is quiet after 30 days, until they take part again" with test_tabs {
  play(() => {
    _ = study_at_eleven()
    wait_until("10:59", day: 31)
    tab = signed_in("admin").open_tab("/people")
    expect quiet_on(tab).is_empty()
    tab.click("Word list")
    wait_until("11:00", day: 31)
    tab.click("People")
    expect quiet_on(tab) == ["bola"]

    for (away, back) in [("Disable", "Enable"), ("Make a researcher", "Make a panel member")] {
      for control in ["Change bola@example.com", away] { tab.click(control) }
      expect quiet_on(tab).is_empty() and times() == ["ada 10:00", "bola 11:00"]
      for control in ["Change bola@example.com", back] { tab.click(control) }
      expect quiet_on(tab) == ["bola"]
    }

    bola = signed_in("bola")
    bola.send(Server.marks.add("cohort"))
    tab.reload()
    expect quiet_on(tab) == ["bola"]
    bola.send(Server.posts.reply(1, "I'm back"))
    tab.reload()
    expect quiet_on(tab).is_empty()
  })
}

test "each row shows whole on a phone, even with a long name and a badge" with test_tabs {
  play(() => {
    study = study_at_eleven()
    _ = study.bola.send(renaming("bola", "Oluwafunmilayo".repeat(7)))
    wait_until("12:00", day: 31)
    tab = signed_in("admin").open_tab("/people")
    tab.resize(360, 740)
    expect tab.is_visible("Quiet")
    expect not tab.overflows_horizontally(css("html"))
      and not tab.overflows_horizontally(css(".people"))
    expect tab.bounding_boxes(css(".people :is(.badge, small, .took-part, .icon)"))
      .all(box => box.x >= 0.0 and box.x + box.width <= 360.0)
  })
}
