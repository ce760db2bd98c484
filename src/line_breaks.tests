// A line break between two words counts as a space.
import test_tabs { css }
import server/scenarios
import ./glossary
import ./main { play }
import ./testing/requests { approving, proposing, refusal_for, starting }
import ./testing/studies { Study, ranked, refusal_of, study_of }

with scenarios, test_tabs

fn study_with_blocks() -> Study {
  study = study_of("A side effect of tau is rare.")
  for written in ["side effect", "tau"] { study.block(written) }
  study
}

test "a blocked phrase with a line break in it is warned of and refused" {
  play(() => {
    study = study_with_blocks()
    tab = study.ada.open_tab("/discussions/1")
    for body in ["Any side\neffect", "Any side \n\n effect", "Any side\r\neffect"] {
      tab.paste("Your reply", body)
      expect tab.texts(css(".blocked-warning li")) == ["side effect"]
      expect refusal_of(study, body) == refusal_for("side effect")
      tab.type("Your reply", "")
    }
  })
}

test "so is an explanation that has one, whether it's of that phrase or another word" {
  play(() => {
    (study, text) = (study_with_blocks(), "a side\neffect of a pill")
    own_phrase = "An explanation can't use the phrase that it explains."
    expect study.ada.send(proposing("side effect", text)) fails e and e.message == own_phrase
    expect study.ada.send(proposing("tau", text)) fails e
      and e.message == refusal_for("side effect")

    tab = study.ada.open_tab("/words/side%20effect")
    tab.paste("Your explanation", text)
    expect tab.is_visible(own_phrase)
    tab.visit("/words/tau")
    tab.paste("Your explanation", text)
    expect tab.texts(css(".blocked-warning li")) == ["side effect"]
  })
}

test "a full stop, a hyphen beside the line break or a title's end still ends a phrase" {
  play(() => {
    study = study_with_blocks()
    for body in ["Any side.\nEffect", "Any side-\neffect", "Any side\n-effect"] {
      expect refusal_of(study, body) is none
    }

    _ = study.ada.send(starting("Each side", "effect is small"))
    expect ranked(study) == ["side effect 1", "tau 1"]
  })
}

test "a phrase is marked, counted and explained across a line break, which stays in the post" {
  play(() => {
    study = study_of("Any side\neffect is noted.")
    for member in [copy study.bola, copy study.dayo] {
      tab = member.open_tab("/discussions/1")
      tab.click(css(".word", text: "side"))
      tab.click("Add the word after: effect")
      tab.click("I don't know this phrase")
    }

    expect ranked(study) == ["side effect 1"]
      and study.ada.send(Server.glossary.details("side effect")).post_count == 1

    _ = study.ada.send(proposing("side effect", "unwanted result"))
    study.bola.send(approving("side effect", "unwanted result"))
    tab = study.bola.open_tab("/discussions/1")
    expect tab.texts(css(".body")) == ["Any side effect (unwanted result) is noted."]
    [side, effect] = tab.bounding_boxes(css(".phrase .word")) else never
    expect effect.y >= side.y + side.height
  })
}
