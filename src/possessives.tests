// A word that ends in 's, such as "Pick's", and its plain word.
import test_tabs { css }
import server/scenarios { TestClient }
import ./main { play }
import ./marks
import ./testing/accounts { panel_member, researcher }
import ./testing/requests { approving, proposing, refusal_for, starting }
import ./testing/studies { explain, first_post, ranked, refusal_of, study_of }

with scenarios, test_tabs

test "a disease is blocked and explained without its everyday word" {
  play(() => {
    study = study_of("We study Pick's disease. Please pick a day.")
    study.bola.send(Server.marks.add("Pick's"))
    study.dayo.send(Server.marks.add("PICK’S"))
    expect ranked(study) == ["Pick's 1"]
    expect refusal_of(study, "Pick a time") is none
    expect refusal_of(study, "Is it pick's?") == refusal_for("Pick's")

    expect study.ada.send(proposing("Pick's", "Dr Pick's dementia")) fails e
      and e.message == "An explanation can't use the word that it explains."
    text = "A kind of dementia, named after Dr Pick"
    _ = study.ada.send(proposing("Pick's", text))
    panel_member("efe").send(approving("pick's", text))
    expect first_post(study.bola) == "We study Pick's ({text}) disease. Please pick a day."
  })
}

test "marks of the two don't add up, but a plain word covers its 's form" {
  play(() => {
    (study, efe) = (study_of("The placebo's colour matches the placebo."), panel_member("efe"))
    study.bola.send(Server.marks.add("placebo's"))
    study.dayo.send(Server.marks.add("placebo"))
    expect ranked(study).is_empty()

    efe.send(Server.marks.add("placebo"))
    expect ranked(study) == ["placebo 2"]
    expect refusal_of(study, "the placebo's taste") == refusal_for("placebo")
    _ = study.ada.send(proposing("placebo", "A dummy"))
    efe.send(approving("placebo", "A dummy"))
    expect first_post(study.ada) == "The placebo's (A dummy) colour matches the placebo (A dummy)."
  })
}

test "an 's form shows its plain word's explanation until it's blocked itself" {
  play(() => {
    study = study_of("Sit down. We study Down's syndrome.")
    explain(study, "down", "Lower")
    expect first_post(study.ada) == "Sit down (Lower). We study Down's (Lower) syndrome."

    study.block("Down's")
    expect refusal_of(study, "down") is none
      and refusal_of(study, "Down's") == refusal_for("Down's")
    expect first_post(study.ada) == "Sit down (Lower). We study Down's syndrome."

    _ = study.ada.send(proposing("Down's", "A condition"))
    study.bola.send(approving("down's", "A condition"))
    expect first_post(study.ada) == "Sit down (Lower). We study Down's (A condition) syndrome."
  })
}

test "a blocked word stops its 's form, even one that has its own explanation" {
  play(() => {
    study = study_of("Pick's or Pick's? You pick.")
    explain(study, "pick's", "A dementia")
    study.block("pick")
    expect ranked(study) == ["pick 3"] and refusal_of(study, "Pick's") == refusal_for("pick")
    expect first_post(study.ada) == "Pick's (A dementia) or Pick's (A dementia)? You pick."
  })
}

test "a plain word that's only there in its 's form is listed without the 's" {
  play(() => {
    study = study_of("The MRI’s noise.")
    study.block("mri")
    expect ranked(study) == ["MRI 1"]
    expect study.ada.open_tab("/words/mri").texts(css(".excerpt p")) == ["The MRI’s noise."]
  })
}

test "a researcher is led from an 's form to the word that stops it" {
  play(() => {
    study = study_of("The placebo's colour. Pick's disease. Pick a placebo.")
    for word in ["placebo", "Pick's"] { study.block(word) }
    tab = study.ada.open_tab("/discussions/1")
    expect tab.texts(css(".word.blocked")) == ["placebo's", "Pick's", "placebo"]
    tab.type("Your reply", "Pick the placebo's colour.")
    expect tab.texts(css(".blocked-warning li")) == ["placebo"]
    tab.type("Your reply", "Is it pick’s?")
    expect tab.texts(css(".blocked-warning li")) == ["Pick's"]

    tab.click(css(".word", text: "placebo's"))
    tab.click("Explain this word")
    expect tab.texts(css("h1")) == ["placebo"]
    tab.type("Your explanation", "The placebo's a dummy.")
    expect tab.is_disabled("Send to the panel")

    tab.visit("/words/Pick's")
    tab.type("Your explanation", "Named after Dr Pick.")
    tab.click("Send to the panel")
    expect tab.texts(css(".progress")) == ["With the panel"]
  })
}

test "a panel member marks an 's form by itself, though it shows its plain word's explanation" {
  play(() => {
    study = study_of("Sit down. We study Down's syndrome.")
    explain(study, "down", "Lower")
    tab = study.bola.open_tab("/discussions/1")
    tab.click(css(".word", text: "Down's"))
    expect tab.texts(css("dialog .meaning")) == ["Lower"]
    tab.click("I don't know this word")
    tab.click(css(".word", text: "Down's"))
    expect tab.has_text(css("dialog"), "When one more panel member does")

    tab.visit("/my-words")
    expect tab.texts(css(".my-words .headword")) == ["down", "Down's"]
    expect tab.texts(css(".my-words p"))
      == ["Lower", "Lower", "Waiting for one more panel member to mark it."]
    tab.click("Unmark down")
    tab.visit("/discussions/1")
    tab.click("Mark words in post 1")
    expect tab.texts(css(".choices [aria-pressed=true]")) == ["Down's"]
  })
}
