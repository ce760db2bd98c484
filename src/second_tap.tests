// A tap doesn't approve or unmark something that has just moved under the finger.
import test_tabs { BoundingBox, BrowserTab, css, role }
import server/scenarios { TestClient, becomes_true, wait }
import ./main { play }
import ./marks
import ./posts
import ./testing/requests { approving, editing_reply, proposing, sending_back, withdrawing }
import ./testing/studies { Study, explain, study_of }

with scenarios, test_tabs

// It's short, so that an excerpt with it still fits on one line.
const goo = "Goo"

fn study_with_two_waiting() -> Study {
  study = study_of("We measure amyloid and tau.")
  for word in ["amyloid", "tau"] {
    study.block(word)
    _ = study.ada.send(proposing(word, goo))
  }

  study
}

fn on_a_phone(member: TestClient, path: Str) -> BrowserTab {
  phone = member.open_tab(path)
  phone.resize(430, 900)
  phone
}

// Touches the middle of the box, whatever is there now.
fn tap_at(phone: BrowserTab, box: BoundingBox) {
  page = phone.bounding_box(css(".shell"))
  phone.finger_down(
    css(".shell"),
    box.x + box.width / 2.0 - page.x,
    box.y + box.height / 2.0 - page.y,
  )
  phone.finger_up()
}

// Unlike `becomes_true`, this stops within a few milliseconds of the change.
fn poll_until(condition: fn() -> Bool) {
  for _ in 0..500 {
    if condition() { return }
    wait(10ms)
  }

  expect condition()
}

fn tap_three_times(phone: BrowserTab, target: Str) {
  spot = phone.bounding_box(target)
  first = Clock.now()

  // A step can take time by itself, and Stet drops a tap within half a second.
  for after in [0s, 550ms, 1550ms] {
    wait(max(0s, first + after - Clock.now()))
    tap_at(phone, spot)
  }

  wait(3s)
}

test "three taps on one spot approve one explanation, and the next is ready soon after" {
  play(() => {
    study = study_with_two_waiting()
    phone = on_a_phone(study.bola, "/to-check")
    spot = phone.bounding_box("That's clear, approve it: amyloid")
    tap_three_times(phone, "That's clear, approve it: amyloid")
    expect study.blocked() == ["tau"]
    tap_at(phone, spot)
    expect study.blocked().is_empty()
  })
}

test "three taps on one spot unmark one word" {
  play(() => {
    phone = on_a_phone(study_with_two_waiting().bola, "/my-words")
    spot = phone.bounding_box("Unmark amyloid")
    tap_three_times(phone, "Unmark amyloid")
    expect phone.texts(css(".headword")) == ["tau"]
    tap_at(phone, spot)
    expect phone.count(css(".headword")) == 0
  })
}

test "a tap doesn't approve what another member's approval has just moved there" {
  play(() => {
    study = study_with_two_waiting()
    phone = on_a_phone(study.bola, "/to-check")
    spot = phone.bounding_box("That's clear, approve it: amyloid")
    study.dayo.send(approving("amyloid", goo))
    poll_until(() => phone.texts(css(".review h2")) == ["tau"])
    expect phone.bounding_box("That's clear, approve it: tau") == spot
    wait(500ms)
    tap_at(phone, spot)
    wait(3s)
    expect study.blocked() == ["tau"] and phone.texts(css(".review h2")) == ["tau"]
  })
}

// ## Whatever changes a list

type Change =
  | approved
  | sent_back
  | withdrawn
  | proposed
  | reworded
  | post_edited
  | explained_in_excerpt
  | form_opened
  | form_closed
  | undone
  | marked
  | unmarked
  | blocked
  | explained

// Bola has "amyloid" and "tau" in both lists, and the change is made above "tau".
fn make(change: Change, study: Study, tab: BrowserTab) {
  match change {
    :approved | :explained => study.dayo.send(approving("amyloid", goo))
    :sent_back => study.dayo.send(sending_back("amyloid", goo))
    :withdrawn => study.ada.send(withdrawing("amyloid", goo))
    :proposed => _ = study.ada.send(proposing("measure", goo))
    :reworded => _ = study.ada.send(proposing("amyloid", "Sticky", was: goo))
    :post_edited => _ = study.dayo.send(editing_reply("Is amyloid bad?", "Is amyloid so bad?"))
    :explained_in_excerpt => explain(study, "bad", goo)
    :form_opened => tab.click("Not clear yet: amyloid")
    :form_closed => tab.click("Cancel")
    :undone => {
      study.ada.send(withdrawing("amyloid", goo))
      poll_until(() => tab.count(css(".review")) == 1)
      _ = study.ada.send(proposing("amyloid", goo))
      poll_until(() => tab.count(css(".review")) == 2)
    }
    :marked => study.bola.send(Server.marks.add("bad"))
    :unmarked => study.bola.send(Server.marks.take_back("amyloid"))
    :blocked => study.dayo.send(Server.marks.add("and"))
  }
}

test "a list's buttons look unready and do nothing for two seconds after any change, and no longer" {
  change = each(Change.all)
  play(() => {
    study = study_with_two_waiting()
    study.block("measure")
    study.bola.send(Server.marks.add("and"))
    study.dayo.send(Server.posts.reply(1, "Is amyloid bad?"))
    (path, button) = if change is :marked | :unmarked | :blocked | :explained {
      ("/my-words", "Unmark tau")
    } else {
      ("/to-check", "That's clear, approve it: tau")
    }

    tab = study.bola.open_tab(path)
    if change is :form_closed { tab.click("Not clear yet: amyloid") }
    wait(3s)
    expect tab.is_enabled(button)
    before = tab.texts(css("main"))
    make(change, study, tab)
    if change is not :undone { poll_until(() => tab.texts(css("main")) != before) }

    for pause in [0s, 1800ms] {
      wait(pause)
      expect tab.is_disabled(button)
      tab.fire_event(button, "click")
    }

    wait(300ms)
    expect tab.is_enabled(button)
    tab.click(button)
    expect tab.count(role(:button, button)) == 0
  })
}

test "a list is ready when it opens, and stays so if what changes isn't in it" {
  (path, button) = each(("/my-words", "Unmark tau"), ("/to-check", "That's clear, approve it: tau"))
  play(() => {
    study = study_with_two_waiting()
    tab = study.bola.open_tab(path)
    expect tab.is_enabled(button)

    // A button that dimmed for another's lone mark would give it away.
    study.dayo.send(Server.marks.add("measure"))
    study.dayo.send(Server.posts.reply(1, "Hello"))
    expect not becomes_true(5s, () => tab.is_disabled(button))
  })
}
