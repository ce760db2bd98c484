import calls { ExportCall }
import server/scenarios
import ./main { play }
import ./marks { new_study }
import ./people { researcher }
import ./posts

with scenarios

pub fn proposing(word: Str, text: Wording, was: Wording? = none) -> ExportCall<Wording?> {
  Server.explanations.propose(word, Edit.of(was, some(text)))
}

test "an explanation can't contain its own word, or another that's blocked" {
  play(() => {
    study = new_study()
    for word in ["placebo", "cohort"] { study.block(word) }
    for text in ["A PLACEBO is a dummy pill.", "It's the placebo’s job.", "placebo-like"] {
      expect study.ada.send(proposing("placebo", text)) fails e
        and e.message == "An explanation can't use the word that it explains."
    }

    expect study.ada.send(proposing("placebo", "A dummy pill for the Cohort.")) fails e
      and e.message.starts_with("You can't use “cohort” until")

    study.bola.send(Server.marks.add("mri"))
    _ = study.ada.send(proposing("placebo", "Placebos are dummy pills, given before an MRI."))
  })
}

test "writing an explanation doesn't lift the block" {
  play(() => {
    study = new_study()
    study.block("placebo")
    _ = study.ada.send(proposing("placebo", "A dummy pill."))
    expect study.ada.send(Server.posts.reply(1, "The placebo.")) fails e and e.kind is :invalid
  })
}

test "only a researcher writes an explanation, and only for a word that two have marked" {
  play(() => {
    study = new_study()
    study.block("placebo")
    study.bola.send(Server.marks.add("cohort"))
    expect study.bola.send(proposing("placebo", "A dummy pill.")) fails e
      and e.message == "Only researchers can do that."
    expect study.ada.send(proposing(each("cohort", "half"), "A group.")) fails e
      and e.message == "The panel hasn't asked about that word."
    expect study.ada.send(
      Server.explanations.propose("placebo", Edit<Wording?>.of(none, none))
    ) fails e and e.message == "Write an explanation first."
  })
}

test "a researcher can rewrite another's explanation, but not without seeing it" {
  play(() => {
    (study, chidi) = (new_study(), researcher("chidi"))
    study.block("placebo")
    _ = study.ada.send(proposing("placebo", "A dummy pill."))
    expect chidi.send(proposing("placebo", "A sugar pill.")) fails e
      and e.code == "changed_elsewhere"
    expect chidi.send(proposing("placebo", "A sugar pill.", was: "A dummy pill."))
      == "A sugar pill."
  })
}
