// A web or email address has no words.
import test_tabs { css }
import server/scenarios
import ./main { play }
import ./marks
import ./testing/requests { approving, proposing, refusal_for }
import ./testing/studies { explain, ranked, refusal_of, study_of }

with scenarios, test_tabs

const links = "See https://example.org/placebo/form, WWW.example.org/placebo or placebo@example.org"

test "nothing in an address is blocked, counted, marked or explained" {
  play(() => {
    study = study_of("Is a placebo safe?")
    study.block("placebo")
    adas_tab = study.ada.open_tab("/discussions/1")
    adas_tab.paste("Your reply", links)
    expect adas_tab.count(css(".blocked-warning li")) == 0
    adas_tab.click("Post reply")
    expect ranked(study) == ["placebo 1"]
    expect study.bola.send(Server.marks.add("form")) fails e
      and e.message == "That word isn't in any post now, so it can't be marked."
    for body in ["The placebo: https://example.org", "Ask @placebo"] {
      expect refusal_of(study, body) == refusal_for("placebo")
    }

    _ = study.ada.send(proposing("placebo", "a dummy pill"))
    study.bola.send(approving("placebo", "a dummy pill"))
    tab = study.bola.open_tab("/discussions/1")
    expect tab.texts(css(".body")) == ["Is a placebo (a dummy pill) safe?", links]
    expect tab.texts(css("#post-2 .tappable")) == ["See", "or"]
    tab.click("Mark words in post 2")
    expect tab.texts(css(".choices button")) == ["or", "See"]
  })
}

test "an address ends a phrase, and an explanation may have one with its own word" {
  play(() => {
    study = study_of("One side effect.")
    study.block("side effect")
    for body in ["side www.example.org effect", "side effect@example.org"] {
      expect refusal_of(study, body) is none
    }

    _ = study.ada.send(proposing("side effect", "See https://example.org/side-effect"))
  })
}

test "an address at the edge of a preview or an excerpt is whole, and nothing touches it" {
  play(() => {
    (address, filler) = ("https://example.org/placebo/form", "ab ".repeat(7))
    middle = "{address} {filler}placebo {filler}{address}"
    study = study_of("{filler}{middle} end")
    explain(study, "placebo", "a dummy pill")
    shown = "{address} {filler}placebo (a dummy pill) {filler}{address}"
    expect study.bola.open_tab("/").texts(css(".first-words")) == ["{filler}{shown} …"]
    expect study.bola.open_tab("/words/placebo").texts(css(".excerpt p")) == ["… {shown} …"]
  })
}

test "a long list of addresses doesn't make a long preview" {
  play(() => {
    expect study_of("a@b.org\n".repeat(100)).bola.open_tab("/").texts(css(".first-words"))
      == ["a@b.org ".repeat(24) + "…"]
  })
}
