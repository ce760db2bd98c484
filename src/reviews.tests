import calls { ExportCall }
import tasks
import test_tabs { css }
import server/scenarios { TestClient, becomes_true, kill, start, wait }
import ./main { play }
import ./people
import ./posts
import ./glossary
import ./testing/accounts { invited, signed_in }
import ./testing/requests { approving, proposing, sending_back, withdrawing }
import ./testing/studies { Study, dummy, explain, placebo_study, study_with_proposal }

with scenarios

fn queue(member: TestClient) -> List<Text> {
  member.send(Server.reviews.waiting()).map(item => item.review.text)
}

fn approved(study: Study, word: Str) -> Text? {
  study.ada.send(Server.glossary.for_reader()).entries.get(word)?.explanation
}

test "an approval lifts the block on that word alone, and for good" {
  play(() => {
    study = study_with_proposal()
    study.block("cohort")
    expect approved(study, "placebo") is none and queue(study.dayo) == [dummy]
    study.dayo.send(approving("placebo", dummy))
    kill()
    start([])
    study.block("placebo")
    expect approved(study, "placebo") == dummy and queue(study.bola).is_empty()
    expect study.blocked() == ["cohort"]
    study.ada.send(Server.posts.reply(1, "The placebo is ready."))
    _ = study.ada.send(proposing("cohort", "The people who get a placebo or the real pill."))
  })
}

test "researchers can't decide, and nor can the author once they're on the panel" {
  play(() => {
    (study, (efe, efe_id), coordinator) =
      (placebo_study(), invited("efe", :researcher), signed_in("admin"))
    study.block("placebo")
    _ = efe.send(proposing("placebo", dummy))
    for outsider in [copy study.ada, copy efe, copy coordinator] {
      expect outsider.send(approving("placebo", dummy)) fails e and e.kind is :forbidden
      expect outsider.send(sending_back("placebo", dummy)) fails e and e.kind is :forbidden
      expect queue(outsider).is_empty()
    }

    coordinator.send(Server.people.set_role(efe_id, :panel))
    expect queue(efe).is_empty() and queue(study.bola) == [dummy]
    expect efe.send(approving("placebo", dummy)) fails e and e.message.starts_with("You wrote this")
  })
}

test "an explanation is still its writer's after someone else sends it again" {
  play(() => {
    (study, (efe, efe_id)) = (placebo_study(), invited("efe", :researcher))
    study.block("placebo")
    _ = efe.send(proposing("placebo", dummy))
    study.bola.send(sending_back("placebo", dummy))
    _ = study.ada.send(proposing("placebo", dummy, was: dummy))

    signed_in("admin").send(Server.people.set_role(efe_id, :panel))
    expect efe.send(approving("placebo", dummy)) fails e and e.message.starts_with("You wrote this")
    expect study.dayo.send(Server.reviews.waiting()).map(item => item.author) == ["efe"]
  })
}

test "and it's still theirs if a stray space is added on the way" {
  play(() => {
    (study, (efe, efe_id)) = (placebo_study(), invited("efe", :researcher))
    study.block("placebo")
    _ = efe.send(proposing("placebo", dummy))
    study.bola.send(sending_back("placebo", dummy))
    _ = study.ada.send(proposing("placebo", "{dummy} ", was: dummy))

    signed_in("admin").send(Server.people.set_role(efe_id, :panel))
    expect efe.send(approving("placebo", "{dummy} ")) fails e
      and e.message.starts_with("You wrote this")
    expect study.dayo.send(Server.reviews.waiting()).map(item => item.author) == ["efe"]
  })
}

const has_proposed = "You've proposed an explanation of this word, so someone else has to check it."

type Handover = adds_full_stop | withdraws_and_repeats | has_it_repeated | rewords_once_approved

test "nobody decides on a word that they've proposed for, whoever's the wording is now" {
  handover = each(Handover.all)
  play(() => {
    (study, (efe, efe_id)) = (placebo_study(), invited("efe", :researcher))
    study.block("cohort")
    (first, second) = if handover is :has_it_repeated {
      (copy study.ada, copy efe)
    } else {
      (copy efe, copy study.ada)
    }

    _ = first.send(proposing("cohort", "A group"))
    _ = match handover {
      :adds_full_stop => second.send(proposing("cohort", "A group.", was: "A group"))
      :has_it_repeated => second.send(proposing("cohort", "A group", was: "A group"))
      :withdraws_and_repeats => {
        second.send(withdrawing("cohort", "A group"))
        second.send(proposing("cohort", "A group"))
      }
      :rewords_once_approved => {
        study.bola.send(approving("cohort", "A group"))
        second.send(proposing("cohort", "Everyone", was: "A group"))
      }
    }

    signed_in("admin").send(Server.people.set_role(efe_id, :panel))
    [text] = queue(study.bola) else never
    expect queue(efe).is_empty()
    for decision in [approving("cohort", text), sending_back("cohort", text)] {
      expect efe.send(decision) fails e and e.message == has_proposed
    }
  })
}

test "that lasts through a restart, and leaves them the other words to check" with test_tabs {
  play(() => {
    (study, (efe, efe_id)) = (placebo_study(), invited("efe", :researcher))
    study.ada.send(Server.posts.reply(1, "We look for amyloid."))
    for word in ["cohort", "amyloid"] { study.block(word) }
    _ = efe.send(proposing("cohort", "A group"))
    study.ada.send(withdrawing("cohort", "A group"))
    _ = study.ada.send(proposing("cohort", "A set of people"))
    _ = study.ada.send(proposing("amyloid", "A sticky protein"))
    kill()
    start([])
    signed_in("admin").send(Server.people.set_role(efe_id, :panel))

    tab = efe.open_tab("/to-check")
    expect tab.texts(css(".review h2")) == ["amyloid"] and tab.texts(css("nav .count")) == ["1"]
    tab.click("That's clear, approve it: amyloid")
    for decision in [
      approving("cohort", "A set of people"),
      sending_back("cohort", "A set of people"),
    ] {
      expect efe.send(decision) fails e and e.message == has_proposed
    }

    study.bola.send(approving("cohort", "A set of people"))
    expect study.blocked().is_empty()
  })
}

test "an explanation that has been rewritten isn't approved unread" {
  play(() => {
    study = study_with_proposal()
    _ = study.ada.send(proposing("placebo", "An inert comparator.", was: dummy))
    expect study.bola.send(approving("placebo", dummy)) fails e and e.code == "changed_elsewhere"
    expect study.bola.send(sending_back("placebo", dummy)) fails e and e.code == "changed_elsewhere"
    expect study.blocked() == ["placebo"]
  })
}

test "an explanation waits while one of its words is blocked" {
  play(() => {
    study = study_with_proposal()
    study.ada.send(Server.posts.reply(1, "It's a dummy."))
    study.block("dummy")
    expect queue(study.bola).is_empty()
    expect study.bola.send(approving("placebo", dummy)) fails e
      and e.message.contains("blocked since")

    explain(study, "dummy", "Not real.")
    expect queue(study.bola) == [dummy]
    study.bola.send(approving("placebo", dummy))
  })
}

test "an explanation that's sent back can't be approved until it's sent again" {
  play(() => {
    study = study_with_proposal()
    study.bola.send(sending_back("placebo", dummy))
    expect queue(study.dayo).is_empty() and study.blocked() == ["placebo"]
    expect study.dayo.send(approving("placebo", dummy)) fails e and e.message.contains("sent back")
    _ = study.ada.send(proposing("placebo", dummy, was: dummy))
    study.dayo.send(approving("placebo", dummy))
  })
}

test "the approved wording stays until a new one is approved" {
  play(() => {
    study = placebo_study()
    explain(study, "placebo", dummy)
    expect study.ada.send(proposing("placebo", dummy, was: dummy)) fails e
      and e.message == "That's already the approved explanation."

    _ = study.ada.send(proposing("placebo", "A sugar pill.", was: dummy))
    expect approved(study, "placebo") == dummy and study.blocked().is_empty()
    study.dayo.send(approving("placebo", "A sugar pill."))
    expect approved(study, "placebo") == "A sugar pill."
  })
}

test "of two members who decide at the same moment, one does and the other is told" {
  play(() => {
    simulate(only: [], () => {
      study = study_with_proposal()
      replies = tasks.map_index(2, i => match i {
        0 => study.bola.post_call(approving("placebo", dummy))
        else => study.dayo.post_call(sending_back("placebo", dummy))
      })

      if replies[0].status() == 200 {
        expect approved(study, "placebo") == dummy and replies[1].contains("has just approved")
      } else {
        expect study.blocked() == ["placebo"] and replies[1].status() == 200
        expect replies[0].contains("already been sent back")
      }
    })
  })
}

test "an approval that races a rewording never approves the wording that wasn't read" {
  play(() => {
    study = study_with_proposal()
    simulate(only: [], () => {
      replies = tasks.map_index(2, i => match i {
        0 => study.bola.post_call(approving("placebo", dummy))
        else => study.ada.post_call(proposing("placebo", "An inert pill.", was: dummy))
      })

      expect replies[1].status() == 200 and queue(study.dayo) == ["An inert pill."]
      if replies[0].status() == 200 {
        expect approved(study, "placebo") == dummy
      } else {
        expect replies[0].contains("changed_elsewhere") and study.blocked() == ["placebo"]
      }
    })
  })
}

test "an approval is saved whole, even if the server crashes or its disk fails" {
  play(() => {
    study = study_with_proposal()
    same_call = study.bola.with_header("idempotency-key", "first-approval")
    _ = simulate(() => same_call.post_call(approving("placebo", dummy)))
    same_call.send(approving("placebo", dummy))
    expect approved(study, "placebo") == dummy and queue(study.dayo).is_empty()
  })
}

// ## Through the page

test "a panel member approves one explanation and sends another back" with test_tabs {
  play(() => {
    study = study_with_proposal()
    study.block("mri")
    _ = study.ada.send(proposing("mri", "Magnetic resonance imaging."))
    tab = study.bola.open_tab("/")
    expect tab.texts(css("nav .count")) == ["2"]
    tab.click(css("nav a[href='/to-check']"))
    expect tab.texts(css(".review h2")) == ["MRI", "placebo"]
    expect tab.texts(css(".review .meaning")) == ["Magnetic resonance imaging.", dummy]
    expect tab.texts(css(".review .excerpt p")).first()
      == "…of the cohort gets a placebo, then an MRI."

    tab.click("That's clear, approve it: placebo")
    expect tab.texts(css(".review h2")) == ["MRI"] and tab.texts(css("nav .count")) == ["1"]
    wait(2s)
    tab.click("Not clear yet: MRI")
    tab.click("It's too long")
    tab.click("Send it back")
    expect tab.is_visible("Nothing to check") and tab.count(css("nav .count")) == 0
    expect approved(study, "placebo") == dummy and study.blocked() == ["MRI"]
    expect study.ada.send(Server.glossary.details("mri")).concern == :too_long
  })
}

test "Approve is stopped once if the explanation changed while it was on the screen"
    with test_tabs {
  play(() => {
    study = study_with_proposal()
    tab = study.bola.open_tab("/to-check")
    _ = study.ada.send(proposing("placebo", "An inert comparator.", was: dummy))
    expect becomes_true(5s, () => tab.is_visible("An inert comparator."))
    wait(2s)
    tab.click("That's clear, approve it: placebo")
    expect tab.has_text(css("body"), "has changed since") and study.blocked() == ["placebo"]
    tab.click("That's clear, approve it: placebo")
    expect approved(study, "placebo") == "An inert comparator."
  })
}

test "a new wording is shown with the one that it would replace" with test_tabs {
  play(() => {
    study = placebo_study()
    explain(study, "placebo", dummy)
    _ = study.ada.send(proposing("placebo", "A sugar pill.", was: dummy))
    tab = study.dayo.open_tab("/to-check")
    expect tab.texts(css(".meaning")) == ["A sugar pill."]
    expect tab.is_visible("It would replace: “A dummy pill.”")
  })
}

test "an explanation appears beside its word in a review, an excerpt and a word's dialog"
    with test_tabs {
  play(() => {
    study = placebo_study()
    explain(study, "placebo", "A pill for the cohort.")
    explain(study, "cohort", "A group.")
    _ = study.ada.send(proposing("placebo", "The cohort's sweet.", was: "A pill for the cohort."))
    approved_text = "A pill for the cohort (A group.)."
    excerpt = "Half of the cohort (A group.) gets a placebo (A pill for the cohort.), then an MRI."

    tab = study.dayo.open_tab("/to-check")
    expect tab.texts(css(".meaning")) == ["The cohort's (A group.) sweet."]
    expect tab.texts(css(".replaces")) == ["It would replace: “{approved_text}”"]
    expect tab.texts(css(".excerpt p")) == [excerpt]

    tab.visit("/words/placebo")
    expect tab.texts(css(".meaning")) == [approved_text]
      and tab.texts(css(".excerpt p")) == [excerpt]
    tab.visit("/discussions/1")
    tab.click(css(".body .word", text: "placebo"))
    expect tab.texts(css("dialog .meaning")) == [approved_text]
  })
}
