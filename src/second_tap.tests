// A tap doesn't approve or unmark something that has just moved under the finger.
import test_tabs { BoundingBox, BrowserTab, css }
import server/scenarios { TestClient, becomes_true, wait }
import ./explanations { proposing }
import ./main { play }
import ./marks { Study }
import ./phrases { plan_of }
import ./reviews { approving }

with scenarios, test_tabs

fn study_with_two_waiting() -> Study {
  study = plan_of("We measure amyloid and tau.")
  for word in ["amyloid", "tau"] {
    study.block(word)
    _ = study.ada.send(proposing(word, "Goo"))
  }

  study
}

fn on_a_phone(member: TestClient, path: Str) -> BrowserTab {
  phone = member.open_tab(path)
  phone.resize(430, 900)
  phone
}

// Touches the middle of the box, whatever is there now.
fn tap_at(phone: BrowserTab, box: BoundingBox) {
  page = phone.bounding_box(css(".shell"))
  phone.finger_down(
    css(".shell"),
    box.x + box.width / 2.0 - page.x,
    box.y + box.height / 2.0 - page.y,
  )
  phone.finger_up()
}

fn tap_three_times(phone: BrowserTab, target: Str) {
  spot = phone.bounding_box(target)
  tap_at(phone, spot)
  for pause in [550ms, 1s] {
    wait(pause)
    tap_at(phone, spot)
  }

  wait(3s)
}

test "three taps on one spot approve one explanation, and the next is ready soon after" {
  play(() => {
    study = study_with_two_waiting()
    phone = on_a_phone(study.bola, "/to-check")
    spot = phone.bounding_box("That's clear, approve it: amyloid")
    tap_three_times(phone, "That's clear, approve it: amyloid")
    expect study.blocked() == ["tau"]
    tap_at(phone, spot)
    expect study.blocked().is_empty()
  })
}

test "three taps on one spot unmark one word" {
  play(() => {
    phone = on_a_phone(study_with_two_waiting().bola, "/my-words")
    spot = phone.bounding_box("Unmark amyloid")
    tap_three_times(phone, "Unmark amyloid")
    expect phone.texts(css(".headword")) == ["tau"]
    tap_at(phone, spot)
    expect phone.count(css(".headword")) == 0
  })
}

test "a tap doesn't approve what another member's approval has just moved there" {
  play(() => {
    study = study_with_two_waiting()
    phone = on_a_phone(study.bola, "/to-check")
    spot = phone.bounding_box("That's clear, approve it: amyloid")
    study.dayo.send(approving("amyloid", "Goo"))
    expect becomes_true(5s, () => phone.texts(css(".review h2")) == ["tau"])
    expect phone.bounding_box("That's clear, approve it: tau") == spot
    wait(500ms)
    tap_at(phone, spot)
    wait(3s)
    expect study.blocked() == ["tau"] and phone.texts(css(".review h2")) == ["tau"]
  })
}
