// Marking, blocking, explaining and ranking a phrase, such as "side effect".
import calls { Seen }
import tasks
import test_tabs { BrowserTab, css }
import server/scenarios { TestClient, kill, start, wait }
import ./glossary
import ./main { play }
import ./marks
import ./people
import ./posts { Writing }
import ./reviews
import ./ranking
import ./testing/accounts { id_of, panel_member, researcher, signed_in }
import ./testing/requests { approving, proposing, refusal_for, starting }
import ./testing/studies { Study, explain, ranked, refusal_of, study_of }

with scenarios

test "marks on a phrase add up only with marks on that same phrase" {
  play(() => {
    study = study_of("A double-blind trial. The double-blind's point.")
    for written in ["double-blind", "DOUBLE BLIND"] { study.bola.send(Server.marks.add(written)) }
    for written in ["double", "blind", "a double", "double-blind trial", "double-blind's"] {
      study.dayo.send(Server.marks.add(written))
    }

    expect ranked(study).is_empty()
    study.dayo.send(Server.marks.add("Double blind"))
    expect ranked(study) == ["double-blind 2"]
  })
}

test "a blocked phrase is warned of and refused however it's joined, and its words stay free"
    with test_tabs {
  play(() => {
    study = study_of("One side effect is thirst.")
    study.block("side effect")
    tab = study.ada.open_tab("/discussions/1")
    for body in [
      "A SIDE  EFFECT",
      "a side-effect",
      "a side–effect",
      "the side effect's cause",
      "side\u{a0}effect",
      "side \u{200b}effect",
      "side\neffect",
    ] {
      tab.paste("Your reply", body)
      expect tab.texts(css(".blocked-warning li")) == ["side effect"]
      expect refusal_of(study, body) == refusal_for("side effect")
      tab.type("Your reply", "")
    }

    for body in [
      "side effects",
      "inside effect",
      "effect side",
      "On one side, effect unknown",
      "side - effect",
      "side-\neffect",
      "side's effect",
    ] {
      tab.paste("Your reply", body)
      expect tab.count(css(".blocked-warning li")) == 0 and refusal_of(study, body) is none
      tab.type("Your reply", "")
    }

    _ = study.ada.send(starting("Our side", "Effect unknown"))
    study.bola.send(Server.posts.reply(1, "What is a side effect?"))
    expect ranked(study) == ["side effect 2"]
  })
}

test "only a panel member marks a phrase, and only one of up to four words that's in a post" {
  play(() => {
    study = study_of("We study Pick's disease in older people. Consent comes first.")
    for written in ["PICK’S DISEASE", "disease in older people"] {
      study.bola.send(Server.marks.add(written))
    }

    for written in [
      "pick disease",
      "people consent",
      "Pick's disease in older people",
      "Plan we",
      "older - people",
    ] {
      expect study.bola.send(Server.marks.add(written)) fails e
        and e.message == "That phrase isn't in any post now, so it can't be marked."
    }

    expect study.ada.send(Server.marks.add("Pick's disease")) fails e and e.kind is :forbidden
  })
}

test "a phrase's explanation may use its words, but not itself or a blocked phrase" {
  play(() => {
    study = study_of("We need informed consent for the lumbar puncture. We list the risk factors.")
    (chidi, efe, coordinator) = (researcher("chidi"), panel_member("efe"), signed_in("admin"))
    phrase = "informed consent"
    for written in [phrase, "lumbar puncture"] { study.block(written) }
    expect study.ada.send(proposing(phrase, "Informed-consent means saying yes")) fails e
      and e.message == "An explanation can't use the phrase that it explains."
    expect study.ada.send(proposing(phrase, "Saying yes to a lumbar puncture")) fails e
      and e.message == refusal_for("lumbar puncture")

    first = "Your consent, once you know the risk factors"
    _ = study.ada.send(proposing(phrase, first))
    study.block("risk factors")
    expect efe.send(approving(phrase, first)) fails e
      and e.message.contains("has been blocked since")

    second = "Your consent, once you know the dangers"
    _ = chidi.send(proposing(phrase, second, was: first))
    coordinator.send(Server.people.set_role(id_of(coordinator, "ada"), :panel))
    expect study.ada.send(approving(phrase, second)) fails e
      and e.message.starts_with("You've proposed an explanation of this phrase")
    efe.send(approving(phrase, second))
    chidi.send(Server.posts.reply(1, "We need informed consent"))
  })
}

test "proposing for a phrase bars someone from checking that phrase alone" {
  play(() => {
    (study, chidi, coordinator) =
      (study_of("An informed consent form."), researcher("chidi"), signed_in("admin"))
    others: List<Text> = ["consent", "informed consent form"]
    for written in others + ["informed consent"] { study.block(written) }
    _ = study.ada.send(proposing("Informed-consent", "A yes."))
    for written in others { _ = chidi.send(proposing(written, "A yes.")) }
    coordinator.send(Server.people.set_role(id_of(coordinator, "ada"), :panel))
    expect study.ada.send(Server.reviews.waiting()).map(it => it.review.word) == others
  })
}

test "words and phrases share one ranking, which counts a use inside another" {
  play(() => {
    study = study_of("Mild cognitive impairment is one kind of cognitive impairment.")
    reply = Writing { title: none, body: "Is cognitive impairment an impairment of memory?" }
    study.bola.send(Server.posts.reply(1, reply.body))
    for written in [
      "mild cognitive impairment",
      "cognitive impairment",
      "cognitive",
      "impairment",
    ] {
      study.block(written)
    }

    expect ranked(study)
      == ["impairment 4", "cognitive 3", "cognitive impairment 3", "Mild cognitive impairment 1"]

    study.bola.send(Server.posts.remove(1, 2, Seen.of(reply)))
    kill()
    start([])
    expect ranked(study)
      == ["cognitive 2", "cognitive impairment 2", "impairment 2", "Mild cognitive impairment 1"]
  })
}

test "a phrase that overlaps itself counts each time, and ties go word by word" {
  play(() => {
    study = study_of("So so so. Sidearm, side's edge, side effect, side-dish.")
    for written in ["sidearm", "side effect", "side's edge", "side dish", "so so"] {
      study.block(written)
    }

    expect ranked(study)
      == ["so so 2", "side-dish 1", "side effect 1", "side's edge 1", "Sidearm 1"]
  })
}

test "a phrase's excerpt shows it whole, with as much on each side as a word has" {
  play(() => {
    study = study_of("Mild, 1 2 3 4 5 6 7 8 mild short-term loss 1 2 3 4 5 6 7 8 9")
    study.block("mild short term loss")
    expect study.ada.send(Server.glossary.details("Mild-short-term-loss")).excerpts
        .map(it => it.text)
      == ["…1 2 3 4 5 6 7 8 mild short-term loss 1 2 3 4 5 6 7 8…"]
  })
}

test "a post that races a phrase's two marks is counted if it's saved" {
  play(() => {
    simulate(only: [], () => {
      study = study_of("One side effect is thirst.")
      replies = tasks.map_index(3, i => match i {
        0 => study.ada.post_call(Server.posts.reply(1, "Another side effect."))
        1 => study.bola.post_call(Server.marks.add("side-effect"))
        else => study.dayo.post_call(Server.marks.add("Side effect"))
      })

      is_saved = replies[0].status() == 200
      expect is_saved or replies[0].contains(refusal_for("side effect"))
      expect ranked(study) == [if is_saved { "side effect 2" } else { "side effect 1" }]
    })
  })
}

// ## Through the page

// Presses Tab until the control has the focus, and then Enter.
fn press_by_keyboard(tab: BrowserTab, target: Str) {
  for _ in 0..30 {
    if tab.is_focused(target) { break }
    tab.press("tab")
  }

  expect tab.is_focused(target)
  tab.press("enter")
}

// The discussion, and for a panel member, what a tap on its first "blind" offers.
fn shown_to(reader: TestClient) -> (Text, Int) {
  tab = reader.open_tab("/discussions/1")
  var shown = tab.screen()
  if tab.is_visible("Mark words in post 1") {
    tab.click(first_blind())
    shown.add(tab.screen())
  }

  (shown, tab.count(css(".phrase, .marked, .blocked, .tappable")))
}

fn first_blind() -> Text { css(".body > :nth-child(5)", text: "blind") }

test "one member marks a phrase on a phone, and another by keyboard alone" with test_tabs {
  play(() => {
    study = study_of(
      "This is a double-blind trial. Double blind trials are fair. Is double-blind clear to blind members?"
    )
    outsiders = [copy study.ada, panel_member("efe")]
    before = outsiders.map(reader => shown_to(reader))

    phone = study.bola.open_tab("/discussions/1")
    phone.resize(360, 740)
    phone.tap(first_blind())
    phone.tap("Add the word before: double")
    expect phone.texts(css("dialog h2")) == ["double-blind"]
    phone.tap("I don't know this phrase")
    expect phone.texts(css(".marked")) == ["double-blind", "Double blind", "double-blind"]

    study.bola.send(Server.marks.add("DOUBLE BLIND"))
    study.dayo.send(Server.marks.add("blind"))
    expect ranked(study).is_empty() and outsiders.map(reader => shown_to(reader)) == before

    desk = study.dayo.open_tab("/discussions/1")
    press_by_keyboard(desk, "Mark words in post 1")
    desk.press("shift+tab")
    for control in [
      "A phrase",
      css(".choices button", text: "Double"),
      "Add the word after: blind",
    ] {
      press_by_keyboard(desk, control)
    }

    expect desk.texts(css(".word-dialog h2")) == ["Double blind"]
    press_by_keyboard(desk, "I don't know this phrase")
    press_by_keyboard(desk, "Done")

    expect study.ada.send(Server.ranking.worklist()).unexplained
        .map(it => "{it.spelling} {it.uses} {it.post_count}")
      == ["double-blind 3 1"]
    expect refusal_of(study, "We will double the fare for blind members") is none

    phone.visit("/my-words")
    expect phone.texts(css(".headword")) == ["double-blind"]
    phone.tap("Unmark double-blind")
    expect phone.count(css(".headword")) == 0 and study.blocked() == ["double-blind"]
  })
}

test "a phrase grows to four words, but not past a title's end or a full stop" with test_tabs {
  play(() => {
    tab = study_of("We study Pick's disease in older people. Consent").bola
      .open_tab("/discussions/1")
    offered = css(".neighbours button")
    tab.click(css(".word", text: "older"))
    expect tab.texts(offered) == ["in", "people"]
    tab.click("Add the word after: people")
    expect tab.texts(offered) == ["in"]
    for word in ["in", "disease"] { tab.click("Add the word before: {word}") }
    expect tab.texts(css("dialog h2")) == ["disease in older people"] and tab.count(offered) == 0

    tab.click("Switch to older")
    expect tab.texts(offered) == ["in", "people"]
    tab.click("Close")

    for control in ["Mark words in post 1", "A phrase", css(".choices button", text: "Plan")] {
      tab.click(control)
    }

    expect tab.texts(css(".word-dialog h2")) == ["Plan"] and tab.count(offered) == 0
  })
}

test "every list has phrases word by word, and finds one however it's joined" with test_tabs {
  play(() => {
    ordered: List<Text> = ["side", "side-dish", "side effect", "sidearm"]
    study = study_of(ordered.reversed().join(", "))
    for written in ordered { study.block(written) }
    adas_tab = study.ada.open_tab("/to-explain")
    adas_tab.click(css("th button", text: "Word"))
    expect adas_tab.texts(css(".headword")) == ordered

    for written in ordered { _ = study.ada.send(proposing(written, "Plain.")) }
    tab = study.bola.open_tab("/to-check")
    expect tab.texts(css(".review h2")) == ordered
    for written in ordered {
      tab.click("That's clear, approve it: {written}")
      wait(2s)
    }

    for path in ["/my-words", "/words"] {
      tab.visit(path)
      expect tab.texts(css(".headword")) == ordered
    }

    for (search, found) in [("Side di", "side-dish"), ("side-eff", "side effect")] {
      tab.type("Find a word", search)
      expect tab.texts(css("dt")) == [found]
    }
  })
}
