// Nothing that one person writes changes the order of another's words.
import test_tabs { BrowserTab, css }
import unicode
import server/scenarios { wait }
import ./main { play }
import ./marks
import ./posts
import ./reviews
import ./testing/accounts { signed_in }
import ./testing/requests { approving, proposing, refusal_for, renaming, starting }
import ./testing/studies { Study, explain, refusal_of, study_of }

with scenarios, test_tabs

// What the selector matches, as someone reads it from left to right and from top to bottom.
fn as_laid_out(tab: BrowserTab, selector: Str) -> Text {
  (texts, boxes) = (tab.texts(css(selector)), tab.bounding_boxes(css(selector)))
  var line = 0, placed = List<(Int, Int, Text)>()
  for i, box in boxes {
    if i > 0 and box.y > boxes[i - 1].y + boxes[i - 1].height / 2.0 { line += 1 }
    placed.push((line, box.x.to_int() else never, texts[i]))
  }

  placed.sorted().map(it => it.2).join(" ")
}

fn study_of_doses() -> Study {
  study = study_of("Hello.")
  _ = study.bola.send(
    starting("Doses", "The cohort gets 10 mg, not 25.\nIn the cohort 10, 25 and 40 mg are used.")
  )
  study
}

test "an override at an explanation's end doesn't turn the post backwards" {
  play(() => {
    study = study_of_doses()
    explain(study, "cohort", "a group\u{202e}")
    for number in ["10", "25"] { study.bola.send(Server.marks.add(number)) }
    tab = study.bola.open_tab("/discussions/2")
    expect as_laid_out(tab, ".body :is(.word, .gloss)")
      .starts_with("The cohort (a group) gets 10 mg not 25 In")
    tab.visit("/")
    expect as_laid_out(tab, ".first-words :is(.word, .gloss)")
      == "cohort (a group) 10 25 cohort (a group) 10 25"
  })
}

test "nor do Arabic letters there swap the numbers after it" {
  play(() => {
    study = study_of_doses()
    explain(study, "cohort", "a group, or جماعة")
    expect as_laid_out(study.bola.open_tab("/discussions/2"), ".body .word")
      == "The cohort gets 10 mg not 25 In the cohort 10 25 and 40 mg are used"
  })
}

test "an override doesn't disguise a name or a blocked word" {
  play(() => {
    study = study_of("A placebo.")
    study.block("placebo")
    _ = study.ada.send(renaming("ada", "\u{202e}isib"))
    study.ada.send(Server.posts.reply(1, "Take the \u{202e}obecalp"))
    tab = study.bola.open_tab("/discussions/1")
    expect tab.texts(css("#post-2 :is(strong, .body)")) == ["isib", "Take the obecalp"]
  })
}

test "someone's own name shows without its override, and can still be changed" {
  play(() => {
    study = study_of("Hello.")
    _ = study.ada.send(renaming("ada", "\u{202e}isib"))
    tab = study.ada.open_tab("/account")
    expect tab.texts(css(".me a .wide-only")) == ["isib Researcher"]
    expect tab.value("The name on your posts") == "\u{202e}isib"
    tab.type("The name on your posts", "Bisi")
    tab.click("Change name")
    expect tab.texts(css(".me a .wide-only")) == ["Bisi Researcher"]
  })
}

// ## Whatever is written, and wherever it shows

fn characters_with(property: Str) -> List<Char> {
  var found = List<Char>()
  for range in (unicode.property_ranges(property) else never).chunks(2) {
    for code in range[0]..=range[1] { found.push(Char.of(code) else never) }
  }

  found
}

// The text with a direction character before each of its own, and one at its end.
fn laced(text: Str) -> Text {
  marks = characters_with("Bidi_Control")
  var written = ""
  for at, char in text.char_list() { written.add("{marks[at % marks.size]}{char}") }
  "{written}\u{202e}"
}

fn expect_no_direction_characters(shown: Str) {
  expect not shown.is_blank()
  for mark in characters_with("Bidi_Control") { expect not shown.contains("{mark}") }
}

// That's all that can be read outside a text box.
fn expect_clean(tab: BrowserTab) {
  for shown in [tab.title(), tab.texts(css("body"))[0]] { expect_no_direction_characters(shown) }
}

test "no screen has a direction character, though all that's written is full of them" {
  set_time_limit(2m)
  play(() => {
    (study, coordinator) =
      (study_of(laced("The cohort has a side effect of tau.")), signed_in("admin"))
    _ = study.ada.send(starting(laced("Cohort news"), laced("More amyloid.")))
    _ = study.ada.send(renaming("ada", laced("Ada Obi")))
    _ = study.bola.send(renaming("bola", laced("Zainab Ali")))
    for word in ["cohort", "amyloid"] { explain(study, word, laced("a group")) }
    for word in ["side effect", "tau"] { study.block(word) }
    _ = study.ada.send(proposing("amyloid", laced("in the cohort"), was: "a group"))
    _ = study.ada.send(proposing("tau", laced("sticky")))
    study.bola.send(Server.marks.add("news"))
    expect refusal_of(study, "A side effect") == refusal_for("side effect")

    for (reader, own_paths) in [
      (study.bola, ["/to-check", "/my-words"]),
      (study.ada, ["/to-explain", "/account"]),
      (coordinator, ["/people", "/words/side%20effect"]),
    ] {
      tab = reader.open_tab("/")
      for path in own_paths[..] + ["/", "/discussions/2", "/words", "/words/cohort", "/words/tau"] {
        tab.visit(path)
        expect_clean(tab)
      }

      tab.visit("/discussions/1")
      for word in [".word.explained", ".phrase > :first-child"] {
        tab.click(css(".body {word}"))
        expect_clean(tab)
        tab.click("Close")
      }
    }

    members_tab = study.bola.open_tab("/discussions/2")
    members_tab.click("Mark words in post 1")
    expect_clean(members_tab)

    tab = coordinator.open_tab("/people")
    expect tab.texts(css(".people .avatar")) == ["Sc", "AO", "d", "ZA"]

    // A warning, a colleague's wording that clashes with a draft, and the question before a
    // withdrawal.
    tab.visit("/words/tau")
    tab.paste("Your explanation", laced(" side effect"))
    expect tab.texts(css(".blocked-warning li")) == ["side effect"]
    expect_clean(tab)
    tab.type("Your explanation", "Mine")
    _ = study.ada.send(proposing("tau", laced("tangled"), was: "sticky"))
    wait(5s)
    tab.click("Send to the panel")
    expect tab.has_text(css("form"), "This changed to “tangled” while you were editing.")
    tab.click("Withdraw")
    expect_clean(tab)
  })
}

test "a researcher sends a wording with an override in it, and then another" {
  play(() => {
    study = study_of("The cohort.")
    study.block("cohort")
    tab = study.ada.open_tab("/words/cohort")
    for wording in ["a group\u{202e}", "\u{202e}everyone"] {
      tab.type("Your explanation", wording)
      tab.click("Send to the panel")
      expect study.bola.send(Server.reviews.waiting()).map(it => it.review.text) == [wording]
    }

    members_tab = study.bola.open_tab("/to-check")
    members_tab.click("That's clear, approve it: cohort")
    expect study.ada.open_tab("/").texts(css(".first-words")) == ["The cohort (everyone)."]
  })
}

test "no character in an explanation changes the order of a post in English or in Arabic" {
  set_time_limit(2m)
  odd = ["Bidi_Control", "Cc", "White_Space"].flat_map(it => characters_with(it))
    + ['(', ')', '1', '١']
  play(() => {
    var lines = List<Text>()
    for i in 0..odd.size {
      lines.push("In w{i} 10, 25 and 40.")
      lines.push("هذا بيت{i} كبير جدا")
    }

    study = study_of(lines.join("\n"))
    tab = study.bola.open_tab("/discussions/1")
    before = as_laid_out(tab, ".body .word")
    expect before.starts_with("In w0 10 25 and 40 جدا كبير بيت0 هذا")
    tab.close()
    for i, char in odd {
      explain(study, "w{i}", "a{char}جماعة")
      explain(study, "بيت{i}", "a{char}b")
    }

    expect as_laid_out(study.bola.open_tab("/discussions/1"), ".body .word") == before
  })
}
