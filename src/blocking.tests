import calls { Edit }
import tasks
import test_tabs { BrowserTab, css }
import server/scenarios { wait }
import ./main { play }
import ./marks
import ./posts
import ./testing/accounts { signed_in }
import ./testing/requests { approving, refusal_for, starting }
import ./testing/studies { dummy, placebo_study, study_of }

with scenarios

test "a researcher can't use a blocked word, in any capitals, but the panel can" {
  play(() => {
    study = placebo_study()
    study.block("placebo")
    for body in ["placebo", "A PLACEBO.", "It's (Placebo)-controlled", "the placebo’s effect"] {
      for writer in [copy study.ada, signed_in("admin")] {
        expect writer.send(Server.posts.reply(1, body)) fails e
          and e.message == refusal_for("placebo")
        expect writer.send(starting("News", body)) fails e and e.message == refusal_for("placebo")
        expect writer.send(starting(body, "News")) fails e and e.message == refusal_for("placebo")
      }

      study.bola.send(Server.posts.reply(1, body))
    }

    expect study.ada.send(Server.posts.in_discussion(1)).size == 5
  })
}

test "only whole words are blocked, and only after two marks" {
  play(() => {
    study = placebo_study()
    study.block("placebo")
    study.bola.send(Server.marks.add("cohort"))
    study.ada.send(Server.posts.reply(1, "The cohort will place placebos by the nonplacebo box."))
    _ = study.ada.send(starting("A place", "bo"))
  })
}

test "an opening quote is an apostrophe inside a word, and a quote around one" {
  play(() => {
    study = placebo_study()
    study.bola.send(Server.posts.reply(1, "Who are the ma'aikata?"))
    for word in ["ma'aikata", "placebo"] { study.block(word) }
    expect study.ada.send(Server.posts.reply(1, "ma‘aikata")) fails e
      and e.message.starts_with("You can't use “ma'aikata” until")
    expect study.ada.send(Server.posts.reply(1, "the ‘placebo’ group")) fails e
      and e.message == refusal_for("placebo")
  })
}

test "a refusal names each blocked word once" {
  play(() => {
    study = placebo_study()
    for word in ["placebo", "mri"] { study.block(word) }
    expect study.ada.send(Server.posts.reply(1, "An mri, a placebo and another MRI")) fails e
      and e.message.starts_with("You can't use “MRI” or “placebo” until")
  })
}

test "an edit can't bring in a blocked word, but can take one out" {
  play(() => {
    study = placebo_study()
    study.block("placebo")
    was = study.ada.send(Server.posts.in_discussion(1))[0].writing else never
    plain = Writing { title: "Plans", body: "Half of you get a dummy pill." }
    _ = study.ada.send(Server.posts.rewrite(1, 1, Edit.of(was, plain)))
    expect study.ada.send(Server.posts.rewrite(1, 1, Edit.of(plain, was))) fails e
      and e.message == refusal_for("placebo")
  })
}

test "a post that races the second mark is either saved or refused, with the reason" {
  play(() => {
    simulate(only: [], () => {
      study = placebo_study()
      study.bola.send(Server.marks.add("placebo"))
      replies = tasks.map_index(2, i => match i {
        0 => study.ada.post_call(Server.posts.reply(1, "A placebo is safe."))
        else => study.dayo.post_call(Server.marks.add("placebo"))
      })

      is_saved = study.ada.send(Server.posts.in_discussion(1)).size == 2
      expect if is_saved {
        replies[0].status() == 200
      } else {
        replies[0].contains(refusal_for("placebo"))
      }

      expect study.blocked() == ["placebo"]
    })
  })
}

test "each form warns a researcher as they type, and doesn't warn the panel" with test_tabs {
  play(() => {
    study = placebo_study()
    for word in ["placebo", "mri"] { study.block(word) }
    warned = css(".blocked-warning li")

    tab = study.ada.open_tab("/discussions/new")
    tab.type("Title", "The mri")
    tab.type("Message", "No placebos, and no PLACEBO or MRI.")
    expect tab.texts(warned) == ["MRI", "placebo"] and tab.is_disabled("Post")

    tab.visit("/discussions/1")
    tab.type("Your reply", "It's a Placebo.")
    expect tab.texts(warned) == ["placebo"] and tab.is_disabled("Post reply")
    tab.type("Your reply", "It's a dummy pill.")
    expect tab.count(warned) == 0 and tab.is_enabled("Post reply")
    tab.click("Edit post 1")
    expect tab.texts(warned) == ["placebo", "MRI"] and tab.is_disabled("Save")

    bolas_tab = study.bola.open_tab("/discussions/1")
    bolas_tab.type("Your reply", "What's a placebo?")
    expect bolas_tab.count(warned) == 0 and bolas_tab.is_enabled("Post reply")
  })
}

test "the warning says whether it's about a word, a phrase or several" with test_tabs {
  play(() => {
    study = study_of("A side effect of tau or amyloid.")
    for written in ["side effect", "tau", "amyloid"] { study.block(written) }
    one = "is blocked until the panel approves an explanation. Reword, or explain it:"
    several = "are blocked until the panel approves explanations. Reword, or explain them:"
    tab = study.ada.open_tab("/discussions/1")
    for (typed, warning) in [
      ("tau", "This word {one}"),
      ("side effect", "This phrase {one}"),
      ("tau amyloid", "These words {several}"),
      ("tau and a side effect", "These {several}"),
    ] {
      tab.type("Your reply", typed)
      expect tab.texts(css(".blocked-warning p")) == [warning]
    }
  })
}

test "a word that's blocked while a reply is on its way stops it, and the typing stays"
    with test_tabs {
  play(() => {
    study = placebo_study()
    tab = study.ada.open_tab("/discussions/1")
    tab.type("Your reply", "A placebo is safe.")
    tab.set_network(:late_request(2s))
    tab.click("Post reply")
    study.block("placebo")
    wait(10s)
    expect tab.is_visible(refusal_for("placebo"))
      and tab.value("Your reply") == "A placebo is safe."
    expect tab.count(css(".post")) == 1
  })
}

test "an edit that has to wait for an explanation is still there once that's approved"
    with test_tabs {
  play(() => {
    study = placebo_study()
    study.block("placebo")
    tab = study.ada.open_tab("/discussions/1")
    tab.click("Edit post 1")
    tab.type("Message", "Only a third of you get a placebo.")
    tab.click(css(".blocked-warning a"))
    tab.type("Your explanation", dummy)
    tab.click("Send to the panel")
    tab.close()

    wait(48h)
    study.bola.send(approving("placebo", dummy))
    later = study.ada.open_tab("/discussions/1")
    later.click("Edit post 1")
    expect later.value("Message") == "Only a third of you get a placebo."
    later.click("Save")
    expect later.texts(css(".body")) == ["Only a third of you get a placebo ({dummy})."]
  })
}

// Every form that warns of a blocked word, and so has a link that leads away from what was typed.
table WarnedForm | path: Str          | opener: Str?  | field: Str {
  discussion     | "/discussions/new" | none          | "Message"
  reply          | "/discussions/1"   | none          | "Your reply"
  post_edit      | "/discussions/1"   | "Edit post 1" | "Message"
  explanation    | "/words/cohort"    | none          | "Your explanation"
}

fn WarnedForm.open(self, tab: BrowserTab) {
  if @opener is some(button) { tab.click(button) }
}

type Return = by_back | by_address | in_new_tab

test "whoever leaves a form to explain a word finds their writing when they return" with test_tabs {
  (form, way) = (each(WarnedForm.all), each(Return.all))
  play(() => {
    study = placebo_study()
    for word in ["placebo", "cohort"] { study.block(word) }
    var tab = study.ada.open_tab(form.path)
    form.open(tab)
    tab.type(form.field, "Those who get a placebo.")
    tab.click(css(".blocked-warning a", text: "placebo"))
    expect tab.value("Your explanation") == ""

    match way {
      :by_back => tab.back()
      :by_address => tab.visit(form.path)
      :in_new_tab => {
        tab.close()
        wait(48h)
        tab = study.ada.open_tab(form.path)
      }
    }

    form.open(tab)
    expect tab.value(form.field) == "Those who get a placebo."
  })
}
