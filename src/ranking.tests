import calls { Edit, Seen }
import test_tabs { css }
import server/scenarios { wait }
import ./main { play }
import ./marks
import ./posts { Writing }
import ./testing/requests { proposing, sending_back }
import ./testing/studies { dummy, explain, placebo_study, study_of, study_with_proposal }

with scenarios

test "blocked words are ranked by their uses, and not by their posts or marks" with test_tabs {
  play(() => {
    study = placebo_study()
    tab = study.ada.open_tab("/")
    tab.click("To explain")
    expect tab.is_visible("No words are blocked")

    study.ada.send(Server.posts.reply(1, "MRI, mri and the MRI's noise. No placebos. Half, half."))
    study.bola.send(Server.posts.reply(1, "Cohort? Noise? Dose, dose, dose?"))
    for word in ["placebo", "cohort", "mri", "gets", "dose"] { study.block(word) }
    study.bola.send(Server.marks.add("half"))
    explain(study, "noise", "Sound.")
    _ = study.ada.send(proposing("placebo", dummy))
    study.bola.send(sending_back("placebo", dummy))
    _ = study.ada.send(proposing("cohort", "A group."))

    wait(5s)
    expect tab.texts(css(".ranking .headword")) == ["MRI", "dose", "cohort", "placebo", "gets"]
    expect tab.texts(css(".ranking .uses")) == ["4", "3", "2", "2", "1"]
    expect tab.texts(css(".ranking .post-count")) == ["2", "1", "2", "1", "1"]
    expect tab.texts(css(".stats dd")) == ["5", "4", "1"]
    expect tab.texts(css("nav .count")) == ["4"]
    expect tab.attribute(css("tr:has(a[href='/words/gets']) .track span"), "style") == "width: 25%;"
  })
}

test "words that tie are in alphabetical order, whatever their accents" with test_tabs {
  play(() => {
    study = placebo_study()
    tied: List<Text> = ["àrùn", "dose", "ƙwaƙwalwa", "memory", "ọpọlọ", "scan", "zinc"]
    study.bola.send(Server.posts.reply(1, tied.reversed().join(" ")))
    for word in tied + ["placebo"] { study.block(word) }
    ranked = ["placebo"] + tied
    expect study.ada.send(Server.ranking.worklist()).unexplained.map(it => it.word) == ranked
    expect study.ada.open_tab("/to-explain").texts(css(".ranking .headword")) == ranked
  })
}

test "a word is spelled as in its first 20 posts, and counted in all of them" with test_tabs {
  play(() => {
    study = study_of("MRI")
    for _ in 0..19 { study.ada.send(Server.posts.reply(1, "MRI")) }
    study.ada.send(Server.posts.reply(1, "mri ".repeat(30)))
    study.block("mri")
    tab = study.ada.open_tab("/to-explain")
    expect tab.texts(css(".ranking :is(.headword, .uses, .post-count)")) == ["MRI", "50", "21"]
  })
}

test "the counts follow edits and removals, and a word with no uses left stays blocked" {
  play(() => {
    study = placebo_study()
    for word in ["placebo", "cohort"] { study.block(word) }
    study.bola.send(Server.posts.reply(1, "Cohort?"))
    was = Writing { title: none, body: "Cohort?" }
    _ = study.bola.send(Server.posts.rewrite(1, 2, Edit.of(was, Writing {
      ..was,
      body: "Placebo?",
    })))

    expect uses(study.ada.send(Server.ranking.worklist())) == ["placebo 3", "cohort 1"]

    opening = study.ada.send(Server.posts.in_discussion(1))[0].writing else never
    study.ada.send(Server.posts.remove(1, 1, Seen.of(opening)))
    expect uses(study.ada.send(Server.ranking.worklist())) == ["placebo 1", "cohort 0"]
  })
}

fn uses(worklist: Worklist) -> List<Text> { worklist.unexplained.map(it => "{it.word} {it.uses}") }

test "researchers are shown which explanations have come back to them" with test_tabs {
  play(() => {
    study = study_with_proposal()
    study.bola.send(sending_back("placebo", dummy))
    explain(study, "cohort", "Half of a group.")
    study.block("mri")
    _ = study.ada.send(proposing("mri", "A scan of half of the brain."))
    study.block("half")

    tab = study.ada.open_tab("/to-explain")
    expect tab.texts(css(".ranking .headword")) == ["placebo", "Half", "MRI"]
    expect tab.texts(css(".ranking .progress"))
      == ["Sent back", "Not written yet", "Needs rewording"]
    expect tab.texts(css(".to-reword a")) == ["cohort"] and tab.texts(css("nav .count")) == ["4"]
  })
}

test "the ranking is only for researchers" with test_tabs {
  play(() => {
    tab = placebo_study().bola.open_tab("/")
    expect not tab.is_visible("To explain")
    tab.visit("/to-explain")
    expect tab.is_visible("Only researchers can do that.")
  })
}
