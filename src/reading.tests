// How phrases look in a post.
import test_tabs { css }
import server/scenarios
import ./explanations { proposing }
import ./main { play }
import ./marks { Study }
import ./phrases { plan_of }
import ./possessives { first_post, refusal_for, refusal_of }
import ./reviews { approving, explain }

with scenarios, test_tabs

const needle = "taking fluid with a needle"

test "a phrase hides its word's explanation once it's explained, but not its word's block" {
  play(() => {
    study = plan_of("A lumbar puncture is done in the lumbar area.")
    explain(study, "lumbar", "lower back")
    for written in ["puncture", "lumbar puncture"] { study.block(written) }
    expect first_post(study.bola)
      == "A lumbar (lower back) puncture is done in the lumbar (lower back) area."

    _ = study.ada.send(proposing("lumbar puncture", needle))
    study.bola.send(approving("lumbar puncture", needle))
    tab = study.bola.open_tab("/discussions/1")
    expect tab.texts(css(".body"))
      == ["A lumbar puncture ({needle}) is done in the lumbar (lower back) area."]
    expect tab.texts(css(".body .blocked")) == ["puncture"]
    expect refusal_of(study, "Book the lumbar puncture") == refusal_for("puncture")
  })
}

test "phrases that partly overlap each show their explanation, in the list of discussions too" {
  play(() => {
    study = plan_of("Wear the blood pressure cuff.")
    explain(study, "blood pressure", "how hard the heart pushes")
    explain(study, "pressure cuff", "a band for the arm")
    shown = "Wear the blood pressure (how hard the heart pushes) cuff (a band for the arm)."
    expect first_post(study.ada) == shown and first_post(study.bola) == shown
    expect study.bola.open_tab("/").texts(css(".first-words")) == [shown]
  })
}

test "a phrase is one unit as it was written, and a lone mark shows only to its maker" {
  play(() => {
    study = plan_of("A Side-Effect, the side effect's risk factors. One side, effect.")
    study.block("side effect")
    study.bola.send(Server.marks.add("risk factors"))
    path = each("/", "/discussions/1")
    for reader in [copy study.ada, copy study.dayo] {
      tab = reader.open_tab(path)
      expect tab.texts(css(".blocked")) == ["Side-Effect", "side effect's"]
        and tab.count(css(".phrase")) == 2
    }

    expect study.bola.open_tab(path).texts(css(".marked")) == ["risk factors"]
  })
}

test "a blocked phrase stays blocked inside an explained one" {
  play(() => {
    study = plan_of("Mild cognitive impairment's signs.")
    explain(study, "mild cognitive impairment", "some forgetting")
    study.block("cognitive impairment")
    tab = study.ada.open_tab("/discussions/1")
    expect tab.texts(css(".body")) == ["Mild cognitive impairment's (some forgetting) signs."]
    expect tab.texts(css(".blocked .word")) == ["cognitive", "impairment's"]
    expect refusal_of(study, "Mild cognitive impairment") == refusal_for("cognitive impairment")
  })
}

test "a preview or an excerpt doesn't end in the middle of an explained phrase" {
  play(() => {
    (opening, filler) = ("ab ".repeat(6), "ab ".repeat(7))
    study = plan_of("{opening}lumbar puncture {filler}MRI {filler}lumbar puncture's end")
    explain(study, "lumbar", "lower back")
    explain(study, "puncture", "a hole")
    explain(study, "lumbar puncture", needle)
    study.block("mri")
    shown = "lumbar puncture ({needle}) {filler}MRI {filler}lumbar puncture's ({needle})…"
    expect study.bola.open_tab("/").texts(css(".first-words")) == ["{opening}{shown}"]
    expect study.bola.open_tab("/words/mri").texts(css(".excerpt p")) == ["…{shown}"]
  })
}
