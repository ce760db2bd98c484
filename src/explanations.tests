import calls { ExportCall }
import test_tabs { css }
import server/scenarios { becomes_true, wait }
import ./main { play }
import ./marks
import ./posts
import ./reviews
import ./testing/accounts { researcher }
import ./testing/requests { approving, proposing, sending_back }
import ./testing/studies { dummy, explain, placebo_study, study_with_proposal }

with scenarios

test "an explanation can't contain its own word, or another that's blocked" {
  play(() => {
    study = placebo_study()
    for word in ["placebo", "cohort"] { study.block(word) }
    for text in ["A PLACEBO is a dummy pill.", "It's the placebo’s job.", "placebo-like"] {
      expect study.ada.send(proposing("placebo", text)) fails e
        and e.message == "An explanation can't use the word that it explains."
    }

    expect study.ada.send(proposing("placebo", "A dummy pill for the Cohort.")) fails e
      and e.message.starts_with("You can't use “cohort” until")

    study.bola.send(Server.marks.add("mri"))
    _ = study.ada.send(proposing("placebo", "Placebos are dummy pills, given before an MRI."))
  })
}

test "writing an explanation doesn't lift the block" {
  play(() => {
    study = placebo_study()
    study.block("placebo")
    _ = study.ada.send(proposing("placebo", "A dummy pill."))
    expect study.ada.send(Server.posts.reply(1, "The placebo.")) fails e and e.kind is :invalid
  })
}

test "only a researcher writes an explanation, and only for a word that two have marked" {
  play(() => {
    study = placebo_study()
    study.block("placebo")
    study.bola.send(Server.marks.add("cohort"))
    expect study.bola.send(proposing("placebo", "A dummy pill.")) fails e
      and e.message == "Only researchers can do that."
    expect study.ada.send(proposing(each("cohort", "half"), "A group.")) fails e
      and e.message == "The panel hasn't asked about that word."
    expect study.ada.send(
      Server.explanations.propose("placebo", Edit<Wording?>.of(none, none))
    ) fails e and e.message == "Write an explanation first."
  })
}

test "a researcher can rewrite another's explanation, but not without seeing it" {
  play(() => {
    (study, chidi) = (placebo_study(), researcher("chidi"))
    study.block("placebo")
    _ = study.ada.send(proposing("placebo", "A dummy pill."))
    expect chidi.send(proposing("placebo", "A sugar pill.")) fails e
      and e.code == "changed_elsewhere"
    expect chidi.send(proposing("placebo", "A sugar pill.", was: "A dummy pill."))
      == "A sugar pill."
  })
}

// ## Through the page

test "a researcher who is stopped explains the word, and then posts their draft" with test_tabs {
  play(() => {
    study = placebo_study()
    for word in ["placebo", "cohort"] { study.block(word) }
    tab = study.ada.open_tab("/discussions/1")
    tab.type("Your reply", "The placebo is ready.")
    tab.click(css(".blocked-warning a"))
    expect tab.is_visible("Used 2 times, in 1 post")
    expect tab.texts(css(".excerpt p")) == ["Half of the cohort gets a placebo, then an MRI."]

    tab.type("Your explanation", "A Placebo for the cohort.")
    expect tab.is_visible("An explanation can't use the word that it explains.")
    expect tab.texts(css(".blocked-warning li")) == ["cohort"]
      and tab.is_disabled("Send to the panel")
    tab.type("Your explanation", dummy)
    expect tab.is_visible("13 of 200 characters")
      and tab.texts(css(".preview .gloss")) == ["({dummy})"]
    tab.click("Send to the panel")
    expect tab.texts(css(".progress")) == ["With the panel"]

    study.dayo.send(approving("placebo", dummy))
    expect becomes_true(5s, () => tab.texts(css(".meaning")) == [dummy])
    tab.back()
    expect tab.value("Your reply") == "The placebo is ready."
    tab.click("Post reply")
    expect tab.texts(css(".body")).last() == "The placebo (A dummy pill.) is ready."
  })
}

test "a researcher is told why an explanation came back, and sends another" with test_tabs {
  play(() => {
    study = study_with_proposal()
    study.bola.send(sending_back("placebo", dummy))
    tab = study.ada.open_tab("/words/PLACEBO")
    expect tab.is_visible("A panel member sent this back: “An everyday example would help.”")
    expect tab.value("Your explanation") == dummy
    tab.type("Your explanation", "A dummy pill, like a sweet.")
    tab.click("Send to the panel")
    expect tab.texts(css(".progress")) == ["With the panel"]
    expect not study.bola.open_tab("/words/placebo").is_visible("Send to the panel")
  })
}

test "two researchers who explain a word at once don't overwrite each other" with test_tabs {
  play(() => {
    study = placebo_study()
    study.block("placebo")
    tab = researcher("chidi").open_tab("/words/placebo")
    tab.type("Your explanation", "A sugar pill.")
    _ = study.ada.send(proposing("placebo", dummy))
    wait(5s)
    tab.click("Send to the panel")
    expect tab.has_text(css("form"), "while you were editing")
    expect study.bola.send(Server.reviews.waiting())[0].review.text == dummy
  })
}

test "a word with tone marks or an apostrophe has a screen too" with test_tabs {
  play(() => {
    (study, word) = (placebo_study(), each("Ọpọlọ́", "ma'aikata"))
    study.bola.send(Server.posts.reply(1, "What about {word}?"))
    study.block(word)
    tab = study.ada.open_tab("/discussions/1")
    tab.click(css(".word.blocked"))
    tab.click("Explain this word")
    expect tab.texts(css("h1")) == [word]
    tab.type("Your explanation", "Plain words.")
    tab.click("Send to the panel")
    expect tab.texts(css(".progress")) == ["With the panel"]
  })
}

test "a new wording that the panel didn't like can be withdrawn, leaving the old" with test_tabs {
  play(() => {
    study = placebo_study()
    explain(study, "placebo", dummy)
    _ = study.ada.send(proposing("placebo", "An inert pill.", was: dummy))
    study.bola.send(sending_back("placebo", "An inert pill."))
    withdrawing = Server.explanations.withdraw("placebo", Seen<Wording>.of(dummy))
    expect study.bola.send(withdrawing) fails e and e.kind is :forbidden
    expect study.ada.send(withdrawing) fails e and e.code == "changed_elsewhere"

    tab = study.ada.open_tab("/words/placebo")
    expect tab.texts(css("nav .count")) == ["1"]
    tab.click("Withdraw")
    tab.click("Withdraw it")
    expect tab.texts(css(".progress")) == ["Approved"] and tab.count(css("nav .count")) == 0
    expect tab.value("Your explanation") == dummy and not tab.is_visible("Withdraw")
    expect study.ada.send(withdrawing) fails e and e.message.contains("already been approved")
  })
}
