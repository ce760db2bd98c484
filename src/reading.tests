// How phrases look in a post.
import test_tabs { css }
import server/scenarios
import ./main { play }
import ./marks
import ./discussions
import ./testing/requests { approving, proposing, refusal_for }
import ./testing/studies { Study, explain, first_post, refusal_of, study_of }

with scenarios, test_tabs

const needle = "taking fluid with a needle"

test "a phrase hides its word's explanation once it's explained, but not its word's block" {
  play(() => {
    study = study_of("A lumbar puncture is done in the lumbar area.")
    explain(study, "lumbar", "lower back")
    for written in ["puncture", "lumbar puncture"] { study.block(written) }
    expect first_post(study.bola)
      == "A lumbar (lower back) puncture is done in the lumbar (lower back) area."

    _ = study.ada.send(proposing("lumbar puncture", needle))
    study.bola.send(approving("lumbar puncture", needle))
    tab = study.bola.open_tab("/discussions/1")
    expect tab.texts(css(".body"))
      == ["A lumbar puncture ({needle}) is done in the lumbar (lower back) area."]
    expect tab.texts(css(".body .blocked")) == ["puncture"]
    expect refusal_of(study, "Book the lumbar puncture") == refusal_for("puncture")

    tab.click(css(".phrase .word", text: "lumbar"))
    expect tab.texts(css("dialog .meaning")) == [needle, "lower back"]
  })
}

test "phrases that partly overlap each show their explanation, in the list of discussions too" {
  play(() => {
    study = study_of("Wear the blood pressure cuff.")
    explain(study, "blood pressure", "how hard the heart pushes")
    explain(study, "pressure cuff", "a band for the arm")
    shown = "Wear the blood pressure (how hard the heart pushes) cuff (a band for the arm)."
    expect first_post(study.ada) == shown and first_post(study.bola) == shown
    expect study.bola.open_tab("/").texts(css(".first-words")) == [shown]
  })
}

test "a phrase is one unit as it was written, and a lone mark shows only to its maker" {
  play(() => {
    study = study_of("A Side-Effect, the side effect's risk factors. One side, effect.")
    study.block("side effect")
    study.bola.send(Server.marks.add("risk factors"))
    path = each("/", "/discussions/1")
    for reader in [copy study.ada, copy study.dayo] {
      tab = reader.open_tab(path)
      expect tab.texts(css(".blocked")) == ["Side-Effect", "side effect's"]
        and tab.count(css(".phrase")) == 2
    }

    expect study.bola.open_tab(path).texts(css(".marked")) == ["risk factors"]
  })
}

test "a blocked phrase stays blocked inside an explained one" {
  play(() => {
    study = study_of("Mild cognitive impairment's signs.")
    explain(study, "mild cognitive impairment", "some forgetting")
    study.block("cognitive impairment")
    tab = study.ada.open_tab("/discussions/1")
    expect tab.texts(css(".body")) == ["Mild cognitive impairment's (some forgetting) signs."]
    expect tab.texts(css(".blocked .word")) == ["cognitive", "impairment's"]
    expect refusal_of(study, "Mild cognitive impairment") == refusal_for("cognitive impairment")
  })
}

test "a preview or an excerpt doesn't end in the middle of an explained phrase" {
  play(() => {
    (opening, filler) = ("ab ".repeat(6), "ab ".repeat(7))
    study = study_of("{opening}lumbar puncture {filler}MRI {filler}lumbar puncture's end")
    explain(study, "lumbar", "lower back")
    explain(study, "puncture", "a hole")
    explain(study, "lumbar puncture", needle)
    study.block("mri")
    shown = "lumbar puncture ({needle}) {filler}MRI {filler}lumbar puncture's ({needle})…"
    expect study.bola.open_tab("/").texts(css(".first-words")) == ["{opening}{shown}"]
    expect study.bola.open_tab("/words/mri").texts(css(".excerpt p")) == ["…{shown}"]
  })
}

test "but phrases that overlap all the way along don't make a preview of the whole post" {
  play(() => {
    study = study_of("so ".repeat(100))
    explain(study, "so so", "middling")
    expect study.bola.send(Server.discussions.list(1)).discussions[0].preview
      == "so ".repeat(24) + "so…"
  })
}

test "a long phrase wraps on a phone" {
  play(() => {
    phrase = ["Frontotemporal", "neurodegenerative", "cerebrovascular", "complications"].join(
      each(" ", "\u{a0}")
    )
    study = study_of("{phrase} happen.")
    study.block(phrase)
    tab = study.bola.open_tab("/discussions/1")
    tab.resize(320, 640)
    expect not tab.overflows_horizontally(css("html"))
      and not tab.overflows_horizontally(css(".body"))
    tab.click(css(".word", text: "Frontotemporal"))
    expect not tab.overflows_horizontally(css("dialog"))
    tab.click("Switch to Frontotemporal")
    expect not tab.overflows_horizontally(css("dialog"))
  })
}

// ## Tapping

test "a tap shows how each phrase there stands, and reaches the word itself" {
  play(() => {
    study = study_of("Wear the blood pressure cuff.")
    explain(study, "blood pressure", "how hard the heart pushes")
    study.block("pressure cuff")
    study.bola.send(Server.marks.add("blood pressure cuff"))
    study.dayo.send(Server.marks.add("the blood pressure"))

    tab = study.bola.open_tab("/discussions/1")
    tab.click(css(".word", text: "pressure"))
    expect tab.texts(css("dialog h2")) == ["blood pressure cuff"]
      and tab.has_text(css("dialog"), "You've marked this phrase.")
    expect tab.texts(css(".also-here .headword")) == ["blood pressure", "pressure cuff", "pressure"]
    expect tab.texts(css(".also-here p")) == [
      "how hard the heart pushes",
      "The panel has asked for this phrase to be explained. Until it is, researchers can't use it again.",
    ]

    tab.click("I don't know this word")
    expect tab.texts(css(".word.marked")) == ["pressure"] and tab.count(css("dialog")) == 0

    tab.click(css(".word", text: "cuff"))
    tab.click("Switch to pressure cuff")
    tab.click("Unmark this phrase")
    tab.visit("/my-words")
    expect tab.texts(css(".headword")) == ["blood pressure", "blood pressure cuff", "pressure"]
  })
}

test "the dialog's last button says whether it unmarks the phrase or the word" {
  play(() => {
    study = study_of("We need informed consent.")
    for written in ["informed consent", "consent"] { study.bola.send(Server.marks.add(written)) }
    tab = study.bola.open_tab("/discussions/1")
    tab.click(css(".word", text: "consent"))
    expect tab.texts(css("dialog h2")) == ["informed consent"]
      and tab.texts(css("dialog button")).last() == "Unmark this phrase"
    tab.click("Unmark this phrase")
    tab.visit("/my-words")
    expect tab.texts(css(".headword")) == ["consent"]

    tab.visit("/discussions/1")
    tab.click(css(".word", text: "consent"))
    expect tab.texts(css("dialog button")).last() == "Unmark this word"
  })
}

test "a researcher is led from any word of a blocked phrase to its screen" {
  play(() => {
    study = study_of("A Lumbar-puncture.")
    for written in ["puncture", "lumbar puncture"] { study.block(written) }
    tab = study.ada.open_tab("/discussions/1")
    tab.click(css(".word", text: "Lumbar"))
    expect tab.count(css(".also-here")) == 0
    tab.click("Explain this phrase")
    expect tab.texts(css("h1")) == ["Lumbar-puncture"]
    tab.reload()
    expect tab.is_visible("Used once, in 1 post")

    tab.visit("/discussions/1")
    tab.click(css(".word", text: "puncture"))
    tab.click("Switch to puncture")
    tab.click("Explain this word")
    expect tab.texts(css("h1")) == ["puncture"]
  })
}
