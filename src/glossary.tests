import test_tabs { css }
import server/scenarios { becomes_true }
import ../share/keys
import ./main { play }
import ./marks
import ./people
import ./posts
import ./testing/accounts { signed_in }
import ./testing/requests { approving, proposing, sending_back, starting }
import ./testing/studies { dummy, explain, placebo_study, study_of, study_with_proposal }

with scenarios

test "an explanation appears beside its word everywhere, once it's approved" with test_tabs {
  play(() => {
    study = study_with_proposal()
    study.bola.send(Server.posts.reply(1, "PLACEBO? The placebo's one of many placebos."))
    reader = if each(true, false) { copy study.ada } else { copy study.dayo }
    tab = reader.open_tab("/discussions/1")
    expect tab.count(css(".gloss")) == 0 and tab.count(css(".word.blocked")) == 4

    study.bola.send(approving("placebo", dummy))
    expect becomes_true(5s, () => tab.count(css(".word.blocked")) == 0)
    expect tab.texts(css("h1")) == ["Placebo (A dummy pill.) plans"]
    expect tab.texts(css(".body")) == [
      "Half of the cohort gets a placebo (A dummy pill.), then an MRI.",
      "PLACEBO (A dummy pill.)? The placebo's (A dummy pill.) one of many placebos.",
    ]

    tab.visit("/")
    expect tab.texts(css(".discussions h2")) == ["Placebo (A dummy pill.) plans"]
  })
}

test "a new wording isn't shown beside the word before it's approved" with test_tabs {
  play(() => {
    study = placebo_study()
    explain(study, "cohort", "A group.")
    _ = study.ada.send(proposing("cohort", "The people in the study.", was: "A group."))
    tab = study.bola.open_tab("/discussions/1")
    expect tab.texts(css(".gloss")) == ["(A group.)"]
    tab.click(css(".word", text: "cohort"))
    expect tab.texts(css("dialog .meaning")) == ["A group."]
  })
}

test "the word list has the approved explanations in order, and can be searched" with test_tabs {
  play(() => {
    study = placebo_study()
    tab = study.dayo.open_tab("/words")
    expect tab.is_visible("No words yet")
    study.bola.send(Server.posts.reply(1, "Our ọpọlọ?"))
    explain(study, "placebo", dummy)
    explain(study, "ọpọlọ", "The brain.")
    explain(study, "cohort", "Those who get a placebo, or don't.")
    study.block("mri")
    _ = study.ada.send(proposing("mri", "A scan."))
    study.dayo.send(Server.marks.add("half"))

    tab.reload()
    expect tab.texts(css("dt")) == ["cohort", "ọpọlọ", "placebo"]
    expect tab.texts(css("dd"))
      == ["Those who get a placebo (A dummy pill.), or don't.", "The brain.", dummy]
    expect tab.texts(css(".chips li")) == ["MRI"]

    tab.type("Find a word", "OPOLO")
    expect tab.texts(css("dt")) == ["ọpọlọ"] and tab.count(css(".chips li")) == 0
    tab.type("Find a word", "pill")
    expect tab.texts(css("dt")) == ["placebo"]
    tab.type("Find a word", "half")
    expect tab.is_visible("No word matches that")
  })
}

test "a panel member sees what has become of each word that they marked" with test_tabs {
  play(() => {
    study = placebo_study()
    explain(study, "placebo", dummy)
    study.block("mri")
    study.bola.send(Server.marks.add("cohort"))
    study.dayo.send(Server.marks.add("half"))

    tab = study.bola.open_tab("/")
    tab.click("My words")
    expect tab.texts(css(".my-words .headword")) == ["cohort", "MRI", "placebo"]
    expect tab.texts(css(".my-words p")) == [
      "Waiting for one more panel member to mark it.",
      "The researchers have been asked to explain it.",
      dummy,
    ]

    tab.click("Unmark cohort")
    expect tab.texts(css(".my-words .headword")) == ["MRI", "placebo"]
  })
}

test "every alphabetical list puts an accented or hooked letter with its plain one" with test_tabs {
  play(() => {
    study = placebo_study()
    ordered: List<Text> = ["àrùn", "dose", "ƙwaƙwalwa", "Memory", "ọpọlọ", "zinc"]
    study.bola.send(Server.posts.reply(1, ordered.reversed().join(" ")))
    for word in ordered { explain(study, keys.of_word_or_phrase(word), "Half of it.") }
    for word in ordered {
      _ = study.ada.send(proposing(word, "Plain.", was: "Half of it."))
    }

    tab = study.bola.open_tab("/discussions/1")
    tab.click("Mark words in post 2")
    expect tab.texts(css(".choices button")) == ordered
    for (path, listed) in [
      ("/to-check", ".review h2"), ("/my-words", ".headword"), ("/words", "dt"),
    ] {
      tab.visit(path)
      expect tab.texts(css(listed)) == ordered
    }

    for word in ordered {
      study.bola.send(sending_back(keys.of_word_or_phrase(word), "Plain."))
    }

    expect study.ada.open_tab("/to-explain").texts(css(".to-reword a")) == ordered

    coordinator = signed_in("admin")
    for i, name in ["Zainab", "Ọlá", "Ɗanjuma"] {
      coordinator.send(Server.people.invite(name, "member{i}@example.com", :panel))
    }

    expect coordinator.open_tab("/people")
        .texts(css(".people small"))
        .map(it => Text(it.cut('@').0))
      == ["admin", "ada", "bola", "member2", "dayo", "member1", "member0"]
  })
}

test "a stray space at either end of an explanation isn't shown in its brackets" with test_tabs {
  play(() => {
    study = placebo_study()
    explain(study, "cohort", "\nA group. ")
    expect study.bola.open_tab("/discussions/1").texts(css(".gloss")) == ["(A group.)"]
    expect study.ada.open_tab("/words/cohort").texts(css(".preview .gloss")) == ["(A group.)"]

    _ = study.ada.send(proposing("cohort", "Everyone.", was: "\nA group. "))
    expect study.bola.open_tab("/to-check").texts(css(".replaces"))
      == ["It would replace: “A group.”"]
  })
}

test "an explanation is on one line inside other text, and a tap leads to its latest wording"
    with test_tabs {
  play(() => {
    (study, approved) = (study_of("A side effect of tau or amyloid."), "a brain\nprotein\u{1c}x")
    explain(study, "tau", approved)
    tab = study.ada.open_tab("/discussions/1")
    expect tab.texts(css(".body"))
      == ["A side effect of tau (a brain protein\u{fffd}x) or amyloid."]

    _ = study.ada.send(proposing("tau", "a tangle", was: approved))
    expect study.bola.open_tab("/to-check").texts(css(".replaces"))
      == ["It would replace: “a brain protein\u{fffd}x”"]

    tab.click(css(".word", text: "tau"))
    tab.click("Improve the explanation")
    expect tab.texts(css("h1")) == ["tau"] and tab.value("Your explanation") == "a tangle"
  })
}

test "a word's screen counts every use, and has five excerpts from the newest discussions"
    with test_tabs {
  play(() => {
    study = study_of("Scan 1.")
    for number in 2..=5 { _ = study.ada.send(starting("Plan", "Scan {number}.")) }
    _ = study.ada.send(starting("Scan day", "Come early."))
    study.ada.send(Server.posts.reply(1, "Scan 7."))
    study.block("scan")
    tab = study.ada.open_tab("/words/scan")
    expect tab.is_visible("Used 7 times, in 7 posts")
    expect tab.texts(css(".excerpt p")) == ["Scan day", "Scan 5.", "Scan 4.", "Scan 3.", "Scan 2."]
  })
}
