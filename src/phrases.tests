// Marking, blocking, explaining and ranking a phrase, such as "side effect".
import calls { Seen }
import tasks
import test_tabs { css }
import server/scenarios { kill, start }
import ./account { signed_in }
import ./discussions { starting }
import ./explanations { proposing }
import ./glossary
import ./main { play }
import ./marks { Study }
import ./people { id_of, panel_member, researcher }
import ./possessives { ranked, refusal_for, refusal_of }
import ./posts { Writing }
import ./reviews { approving, explain }

with scenarios

pub fn plan_of(body: Str) -> Study {
  study = Study { ada: researcher("ada"), bola: panel_member("bola"), dayo: panel_member("dayo") }
  _ = study.ada.send(starting("Plan", body))
  study
}

test "marks on a phrase add up only with marks on that same phrase" {
  play(() => {
    study = plan_of("A double-blind trial. The double-blind's point.")
    for written in ["double-blind", "DOUBLE BLIND"] { study.bola.send(Server.marks.add(written)) }
    for written in ["double", "blind", "a double", "double-blind trial", "double-blind's"] {
      study.dayo.send(Server.marks.add(written))
    }

    expect ranked(study).is_empty()
    study.dayo.send(Server.marks.add("Double blind"))
    expect ranked(study) == ["double-blind 2"]
  })
}

test "a blocked phrase is warned of and refused however it's joined, and its words stay free"
    with test_tabs {
  play(() => {
    study = plan_of("One side effect is thirst.")
    study.block("side effect")
    tab = study.ada.open_tab("/discussions/1")
    for body in [
      "A SIDE  EFFECT",
      "a side-effect",
      "a side–effect",
      "the side effect's cause",
      "side\u{a0}effect",
      "side \u{200b}effect",
    ] {
      tab.paste("Your reply", body)
      expect tab.texts(css(".blocked-warning li")) == ["side effect"]
      expect refusal_of(study, body) == refusal_for("side effect")
      tab.type("Your reply", "")
    }

    for body in [
      "side effects",
      "inside effect",
      "effect side",
      "On one side, effect unknown",
      "side - effect",
      "side\neffect",
      "side's effect",
    ] {
      tab.paste("Your reply", body)
      expect tab.count(css(".blocked-warning li")) == 0 and refusal_of(study, body) is none
      tab.type("Your reply", "")
    }

    _ = study.ada.send(starting("Our side", "Effect unknown"))
    study.bola.send(Server.posts.reply(1, "What is a side effect?"))
    expect ranked(study) == ["side effect 2"]
  })
}

test "only a panel member marks a phrase, and only one of up to four words that's in a post" {
  play(() => {
    study = plan_of("We study Pick's disease in older people. Consent comes first.")
    for written in ["PICK’S DISEASE", "disease in older people"] {
      study.bola.send(Server.marks.add(written))
    }

    for written in [
      "pick disease",
      "people consent",
      "Pick's disease in older people",
      "Plan we",
      "older - people",
    ] {
      expect study.bola.send(Server.marks.add(written)) fails e
        and e.message == "That phrase isn't in any post now, so it can't be marked."
    }

    expect study.ada.send(Server.marks.add("Pick's disease")) fails e and e.kind is :forbidden
  })
}

test "a phrase's explanation may use its words, but not itself or a blocked phrase" {
  play(() => {
    study = plan_of("We need informed consent for the lumbar puncture. We list the risk factors.")
    (chidi, efe, coordinator) = (researcher("chidi"), panel_member("efe"), signed_in("admin"))
    phrase = "informed consent"
    for written in [phrase, "lumbar puncture"] { study.block(written) }
    expect study.ada.send(proposing(phrase, "Informed-consent means saying yes")) fails e
      and e.message == "An explanation can't use the phrase that it explains."
    expect study.ada.send(proposing(phrase, "Saying yes to a lumbar puncture")) fails e
      and e.message == refusal_for("lumbar puncture")

    first = "Your consent, once you know the risk factors"
    _ = study.ada.send(proposing(phrase, first))
    study.block("risk factors")
    expect efe.send(approving(phrase, first)) fails e
      and e.message.contains("has been blocked since")

    second = "Your consent, once you know the dangers"
    _ = chidi.send(proposing(phrase, second, was: first))
    coordinator.send(Server.people.set_role(id_of(coordinator, "ada"), :panel))
    expect study.ada.send(approving(phrase, second)) fails e
      and e.message.starts_with("You've proposed an explanation of this phrase")
    efe.send(approving(phrase, second))
    chidi.send(Server.posts.reply(1, "We need informed consent"))
  })
}

test "proposing for a phrase bars someone from checking that phrase alone" {
  play(() => {
    (study, chidi, coordinator) =
      (plan_of("An informed consent form."), researcher("chidi"), signed_in("admin"))
    others: List<Text> = ["consent", "informed consent form"]
    for written in others + ["informed consent"] { study.block(written) }
    _ = study.ada.send(proposing("Informed-consent", "A yes."))
    for written in others { _ = chidi.send(proposing(written, "A yes.")) }
    coordinator.send(Server.people.set_role(id_of(coordinator, "ada"), :panel))
    expect study.ada.send(Server.reviews.waiting()).map(it => it.review.word) == others
  })
}

test "words and phrases share one ranking, which counts a use inside another" {
  play(() => {
    study = plan_of("Mild cognitive impairment is one kind of cognitive impairment.")
    reply = Writing { title: none, body: "Is cognitive impairment an impairment of memory?" }
    study.bola.send(Server.posts.reply(1, reply.body))
    for written in [
      "mild cognitive impairment",
      "cognitive impairment",
      "cognitive",
      "impairment",
    ] {
      study.block(written)
    }

    expect ranked(study)
      == ["impairment 4", "cognitive 3", "cognitive impairment 3", "Mild cognitive impairment 1"]

    study.bola.send(Server.posts.remove(1, 2, Seen.of(reply)))
    kill()
    start([])
    expect ranked(study)
      == ["cognitive 2", "cognitive impairment 2", "impairment 2", "Mild cognitive impairment 1"]
  })
}

test "a phrase that overlaps itself counts each time, and ties go word by word" {
  play(() => {
    study = plan_of("So so so. Sidearm, side's edge, side effect, side-dish.")
    for written in ["sidearm", "side effect", "side's edge", "side dish", "so so"] {
      study.block(written)
    }

    expect ranked(study)
      == ["so so 2", "side-dish 1", "side effect 1", "side's edge 1", "Sidearm 1"]
  })
}

test "a phrase's excerpt shows it whole, with as much on each side as a word has" {
  play(() => {
    study = plan_of("Mild, 1 2 3 4 5 6 7 8 mild short-term loss 1 2 3 4 5 6 7 8 9")
    study.block("mild short term loss")
    expect study.ada.send(Server.glossary.details("Mild-short-term-loss")).excerpts
        .map(it => it.text)
      == ["…1 2 3 4 5 6 7 8 mild short-term loss 1 2 3 4 5 6 7 8…"]
  })
}

test "a post that races a phrase's two marks is counted if it's saved" {
  play(() => {
    simulate(only: [], () => {
      study = plan_of("One side effect is thirst.")
      replies = tasks.map_index(3, i => match i {
        0 => study.ada.post_call(Server.posts.reply(1, "Another side effect."))
        1 => study.bola.post_call(Server.marks.add("side-effect"))
        else => study.dayo.post_call(Server.marks.add("Side effect"))
      })

      is_saved = replies[0].status() == 200
      expect is_saved or replies[0].contains(refusal_for("side effect"))
      expect ranked(study) == [if is_saved { "side effect 2" } else { "side effect 1" }]
    })
  })
}
