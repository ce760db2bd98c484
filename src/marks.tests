import tasks
import test_tabs { css }
import server/scenarios { TestClient, anonymous, becomes_true, kill, start }
import ./main { play }
import ./people
import ./posts
import ./testing/accounts { id_of, invited, panel_member, researcher, signed_in }
import ./testing/studies { own_marks, placebo_study, study_of }

with scenarios

test "one person marking a word twice counts once, and a second person blocks it" {
  play(() => {
    study = placebo_study()
    for written in ["placebo", "placebo", "PLACEBO", "Placebo"] {
      study.bola.send(Server.marks.add(written))
    }

    study.dayo.send(Server.marks.add("mri"))
    expect study.blocked().is_empty()
    expect own_marks(study.bola) == ["placebo"] and own_marks(study.dayo) == ["mri"]
    expect own_marks(study.ada).is_empty()

    study.dayo.send(Server.marks.add("Placebo"))
    study.bola.send(Server.marks.add("mri"))
    expect study.blocked() == ["MRI", "placebo"]
  })
}

test "marks of a word and of a longer one aren't added together" {
  play(() => {
    study = placebo_study()
    study.ada.send(Server.posts.reply(1, "Placebos are harmless."))
    study.bola.send(Server.marks.add("placebos"))
    study.dayo.send(Server.marks.add("placebo"))
    expect study.blocked().is_empty()
  })
}

test "a mark that's taken back doesn't count, but a block stays" {
  play(() => {
    study = placebo_study()
    study.bola.send(Server.marks.add("cohort"))
    study.bola.send(Server.marks.take_back("Cohort"))
    study.dayo.send(Server.marks.add("cohort"))
    expect study.blocked().is_empty() and own_marks(study.bola).is_empty()

    study.bola.send(Server.marks.add("cohort"))
    study.bola.send(Server.marks.take_back("cohort"))
    expect own_marks(study.dayo) == ["cohort"]
    study.dayo.send(Server.marks.take_back("cohort"))
    expect study.blocked() == ["cohort"]
  })
}

test "only a panel member can mark a word, and only one that's in a post" {
  play(() => {
    study = placebo_study()
    marking = Server.marks.add("placebo")
    expect anonymous().send(marking) fails e and e.kind is :signed_out
    for outsider in [copy study.ada, signed_in("admin")] {
      expect outsider.send(marking) fails e and e.message == "Only panel members can do that."
    }

    for written in ["", "place", "placebo a", "x".repeat(20_000)] {
      expect study.bola.send(Server.marks.add(written)) fails e and e.kind is :invalid
    }
  })
}

test "two people who mark a word at the same moment block it" {
  play(() => {
    simulate(only: [], () => {
      study = placebo_study()
      markers = [copy study.bola, copy study.dayo, copy study.bola]
      replies = tasks.map_index(3, i => markers[i].post_call(Server.marks.add("cohort")))
      expect replies.all(reply => reply.status() == 200) and study.blocked() == ["cohort"]
    })
  })
}

test "a mark still counts after a restart, and after its maker has left" {
  play(() => {
    (study, (efe, efe_id)) = (placebo_study(), invited("efe"))
    efe.send(Server.marks.add("cohort"))
    signed_in("admin").send(Server.people.set_disabled(efe_id, true))
    kill()
    start([])
    study.dayo.send(Server.marks.add("cohort"))
    expect study.blocked() == ["cohort"]
  })
}

test "a member who becomes a researcher can't see or take back their mark, which still counts" {
  play(() => {
    (study, coordinator) = (study_of("A cohort."), signed_in("admin"))
    bola_id = id_of(coordinator, "bola")
    study.bola.send(Server.marks.add("cohort"))
    coordinator.send(Server.people.set_role(bola_id, :researcher))
    expect own_marks(study.bola).is_empty()
    expect study.bola.send(Server.marks.take_back("cohort")) fails e
      and e.message == "Only panel members can do that."

    study.dayo.send(Server.marks.add("cohort"))
    expect study.blocked() == ["cohort"]
    coordinator.send(Server.people.set_role(bola_id, :panel))
    expect own_marks(study.bola) == ["cohort"]
  })
}

// ## Through the page

test "two panel members tap a word, and the researcher sees only that it's blocked" with test_tabs {
  play(() => {
    study = placebo_study()
    [ada, bola, dayo] =
      [study.ada, study.bola, study.dayo].map(it => it.open_tab("/discussions/1")) else never
    bola.click(css(".word", text: "placebo"))
    bola.click("I don't know this word")
    expect bola.texts(css(".word.marked")) == ["Placebo", "placebo"]
    expect bola.count(css(".word.blocked")) == 0 and dayo.count(css(".word.marked")) == 0

    dayo.click(css("h1 .word", text: "Placebo"))
    dayo.click("I don't know this word")
    expect becomes_true(5s, () => ada.texts(css(".word.blocked")) == ["Placebo", "placebo"])
    expect ada.count(css(".word.marked")) == 0 and not ada.is_visible("Mark words in post 1")
    expect ada.texts(css(".body")) == ["Half of the cohort gets a placebo, then an MRI."]

    ada.click(css(".body .word"))
    expect ada.is_visible("Close") and not ada.is_visible("I don't know this word")
  })
}

test "a word that was tapped by mistake can be unmarked" with test_tabs {
  play(() => {
    tab = placebo_study().bola.open_tab("/discussions/1")
    tab.click(css(".word", text: "cohort"))
    tab.click("I don't know this word")
    tab.click(css(".word", text: "cohort"))
    tab.click("Unmark this word")
    expect tab.count(css(".word.marked")) == 0
  })
}

test "a post's words can be marked from a list, which has each of them once" with test_tabs {
  play(() => {
    study = placebo_study()
    tab = study.bola.open_tab("/discussions/1")
    tab.click("Mark words in post 1")
    expect tab.texts(css(".choices button")).join(" ")
      == "a an cohort gets Half MRI of Placebo plans the then"
    for word in ["cohort", "MRI", "plans", "plans"] {
      tab.click(css(".choices button", text: word))
    }

    expect tab.texts(css(".choices [aria-pressed=true]")) == ["cohort", "MRI"]
    tab.click("Done")
    expect own_marks(study.bola) == ["cohort", "mri"]
  })
}
