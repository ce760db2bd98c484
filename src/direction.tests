// Nothing that one person writes changes the order of another's words.
import test_tabs { BrowserTab, css }
import server/scenarios
import ./account { renaming }
import ./discussions { starting }
import ./main { play }
import ./marks { Study }
import ./phrases { plan_of }
import ./posts
import ./reviews { explain }

with scenarios, test_tabs

// What the selector matches, as someone reads it from left to right and from top to bottom.
fn as_laid_out(tab: BrowserTab, selector: Str) -> Text {
  (texts, boxes) = (tab.texts(css(selector)), tab.bounding_boxes(css(selector)))
  var line = 0, placed = List<(Int, Int, Text)>()
  for i, box in boxes {
    if i > 0 and box.y > boxes[i - 1].y + boxes[i - 1].height / 2.0 { line += 1 }
    placed.push((line, box.x.to_int() else never, texts[i]))
  }

  placed.sorted().map(it => it.2).join(" ")
}

fn study_of_doses() -> Study {
  study = plan_of("Hello.")
  _ = study.bola.send(
    starting("Doses", "The cohort gets 10 mg, not 25.\nIn the cohort 10, 25 and 40 mg are used.")
  )
  study
}

test "an override at an explanation's end doesn't turn the post backwards" {
  play(() => {
    study = study_of_doses()
    explain(study, "cohort", "a group\u{202e}")
    for number in ["10", "25"] { study.bola.send(Server.marks.add(number)) }
    tab = study.bola.open_tab("/discussions/2")
    expect as_laid_out(tab, ".body :is(.word, .gloss)")
      .starts_with("The cohort (a group) gets 10 mg not 25 In")
    tab.visit("/")
    expect as_laid_out(tab, ".first-words :is(.word, .gloss)")
      == "cohort (a group) 10 25 cohort (a group) 10 25"
  })
}

test "nor do Arabic letters there swap the numbers after it" {
  play(() => {
    study = study_of_doses()
    explain(study, "cohort", "a group, or جماعة")
    expect as_laid_out(study.bola.open_tab("/discussions/2"), ".body .word")
      == "The cohort gets 10 mg not 25 In the cohort 10 25 and 40 mg are used"
  })
}

test "an override doesn't disguise a name or a blocked word" {
  play(() => {
    study = plan_of("A placebo.")
    study.block("placebo")
    _ = study.ada.send(renaming("ada", "\u{202e}isib"))
    study.ada.send(Server.posts.reply(1, "Take the \u{202e}obecalp"))
    tab = study.bola.open_tab("/discussions/1")
    expect tab.texts(css("#post-2 :is(strong, .body)")) == ["isib", "Take the obecalp"]
  })
}
