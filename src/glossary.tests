import test_tabs { css }
import server/scenarios { becomes_true }
import ./explanations { proposing }
import ./main { play }
import ./marks { new_study }
import ./posts
import ./reviews { approving, dummy, explain, study_with_proposal }

with scenarios

test "an explanation appears beside its word everywhere, once it's approved" with test_tabs {
  play(() => {
    study = study_with_proposal()
    study.bola.send(Server.posts.reply(1, "PLACEBO? The placebo's one of many placebos."))
    reader = if each(true, false) { copy study.ada } else { copy study.dayo }
    tab = reader.open_tab("/discussions/1")
    expect tab.count(css(".gloss")) == 0 and tab.count(css(".word.blocked")) == 4

    study.bola.send(approving("placebo", dummy))
    expect becomes_true(5s, () => tab.count(css(".word.blocked")) == 0)
    expect tab.texts(css("h1")) == ["Placebo (A dummy pill.) plans"]
    expect tab.texts(css(".body")) == [
      "Half of the cohort gets a placebo (A dummy pill.), then an MRI.",
      "PLACEBO (A dummy pill.)? The placebo's (A dummy pill.) one of many placebos.",
    ]

    tab.visit("/")
    expect tab.texts(css(".discussions h2")) == ["Placebo (A dummy pill.) plans"]
  })
}

test "a new wording isn't shown beside the word before it's approved" with test_tabs {
  play(() => {
    study = new_study()
    explain(study, "cohort", "A group.")
    _ = study.ada.send(proposing("cohort", "The people in the study.", was: "A group."))
    tab = study.bola.open_tab("/discussions/1")
    expect tab.texts(css(".gloss")) == ["(A group.)"]
    tab.click(css(".word", text: "cohort"))
    expect tab.texts(css("dialog .meaning")) == ["A group."]
  })
}
