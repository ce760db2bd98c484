import calls { ExportCall, Seen }
import test_tabs { css }
import server/scenarios { anonymous, kill, start }
import ./main { play }
import ./testing/accounts { panel_member, researcher }
import ./testing/requests { starting }
import ./testing/studies { explain, study_with_proposal }

with scenarios

test "a discussion that's started is listed first, with its author's role" with test_tabs {
  play(() => {
    tab = researcher("ada").open_tab("/")
    expect tab.is_visible("No discussions yet")
    _ = panel_member("bola").send(starting("Clinic days", "Is Friday good?"))
    tab.click("Start a discussion")
    tab.type("Title", "Home visits")
    tab.type("Message", "May we visit you at home?")
    tab.click("Post")
    tab.visit("/")
    expect tab.texts(css(".discussions h2")) == ["Home visits", "Clinic days"]
    expect tab.texts(css(".discussions .role")) == ["Researcher", "Panel member"]
  })
}

test "a discussion is started once, even if it's sent again after a restart" {
  play(() => {
    ada = researcher("ada")
    same_call = ada.with_header("idempotency-key", "k1")
    expect same_call.send(starting("Visits", "Hello")) == 1
    kill()
    start([])
    expect same_call.send(starting("Visits", "Hello")) == 1
    expect ada.send(Server.discussions.list(1)).discussions.size == 1
    expect anonymous().send(Server.discussions.list(1)) fails e and e.kind is :signed_out
  })
}

test "the second page starts where the first one ends" with test_tabs {
  play(() => {
    ada = researcher("ada")
    for number in 1..=22 { _ = ada.send(starting("Plan {number}", "Hello")) }
    tab = ada.open_tab("/")
    expect tab.texts(css(".discussions h2")).last() == "Plan 3"
    tab.click("Next page")
    expect tab.texts(css(".discussions h2")) == ["Plan 2", "Plan 1"]
    expect ada.send(Server.discussions.list(Int.max_value())).page == 2
    expect ada.send(Server.discussions.list(-1)).page == 1
  })
}

test "the first screen previews each discussion, and says what's waiting for each person"
    with test_tabs {
  play(() => {
    study = study_with_proposal()
    explain(study, "cohort", "A group.")
    study.bola.send(Server.posts.reply(1, "Then what? Then an MRI? Then?"))
    for word in ["gets", "half", "mri", "then"] { study.block(word) }

    tab = study.ada.open_tab("/")
    expect tab.texts(css(".first-words"))
      == ["Half of the cohort (A group.) gets a placebo, then an MRI."]
    expect tab.texts(css(".reminder li")) == ["Then", "MRI", "gets"]
    expect study.bola.open_tab("/")
      .is_visible("The researchers would like you to check 1 explanation.")
  })
}

test "a reply that's removed no longer counts, or keeps its discussion on top" {
  play(() => {
    ada = researcher("ada")
    for title in ["Older", "Newer"] { _ = ada.send(starting(title, "Hello")) }
    ada.send(Server.posts.reply(1, "Oops"))
    ada.send(Server.posts.remove(1, 2, Seen.of(Writing { title: none, body: "Oops" })))
    listed = ada.send(Server.discussions.list(1)).discussions
    expect listed.map(it => (it.id, it.reply_count)) == [(2, 0), (1, 0)]
  })
}
