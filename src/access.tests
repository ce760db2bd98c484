import calls { Edit, Seen }
import server/access_test { Customer }
import server/scenarios { Reply, TestClient, anonymous, wait }
import server/two_worlds
import ./explanations { Wording }
import ./main { play }
import ./people
import ./posts { Writing }
import ./marks
import ./testing/accounts { invited, panel_member, signed_in }
import ./testing/requests { approving, editing_reply, proposing, sending_back, starting }
import ./testing/studies { Study, dummy, study_with_proposal }

// This fails if a user can see or change what's another's, or use what's not for their role. It
// finds each export by itself.
test "each route keeps users apart" with scenarios {
  set_time_limit(5m)
  access_test.run(play, set_up_users, [
    :shared("/_calls/account/join"),
    :shared("/_calls/reset/*"),
    :shared("/_calls/discussions/*"),
    :shared("/_calls/posts/in_discussion"),
    :shared("/_calls/posts/reply"),
    :shared("/_calls/reviews/*"),
    :shared("/_calls/glossary/*"),
    :shared_input("/_calls/marks/*", "written"),  // Words come from everyone's posts.
  ])
}

// The test above lets a `:shared` route send anything. Each of these plays a scene twice, changing
// only a secret, and fails if any route then sends an outsider something different.

test "no researcher can tell that one person has marked a word or a phrase" with scenarios {
  set_time_limit(5m)
  written = each("cohort", "the cohort")
  two_worlds.run(play, worlds => {
    study = study_with_proposal()
    outsiders = [copy study.ada, signed_in("admin"), anonymous()]
    _ = worlds.secretly(
      owner: study.bola,
      outsiders: outsiders,
      () => study.bola.post_call(Server.marks.add(written)),
    )
    try_deciding(study, outsiders)
  })
}

// By marking the word too, Dayo would block it, and so learn that someone else had marked it.
test "nor can another panel member, without marking the word themselves" with scenarios {
  set_time_limit(5m)
  written = each("cohort", "the cohort")
  two_worlds.run(
    play,
    worlds => {
      study = study_with_proposal()
      _ = worlds.secretly(
        owner: study.bola,
        outsiders: [copy study.dayo],
        () => study.bola.post_call(Server.marks.add(written)),
      )
      try_deciding(study, [copy study.dayo])
    },
    except: ["POST /_calls/marks/add"],
  )
}

test "nobody else can tell who blocked a word, or how many marked it" with scenarios {
  set_time_limit(5m)
  two_worlds.run(play, worlds => {
    (study, efe, femi) = (study_with_proposal(), panel_member("efe"), panel_member("femi"))
    outsiders = [copy study.ada, signed_in("admin"), copy study.dayo]
    study.dayo.send(Server.marks.add("cohort"))
    _ = worlds.secretly_either(
      owner: study.bola,
      outsiders: outsiders,
      () => study.bola.post_call(Server.marks.add("cohort")),
      () => {
        efe.send(Server.marks.add("Cohort"))
        femi.post_call(Server.marks.add("COHORT"))
      },
    )
    try_deciding(study, outsiders)
  })
}

test "nobody else can tell who approved an explanation or sent it back" with scenarios {
  set_time_limit(5m)
  decision = if each(true, false) {
    approving("placebo", dummy)
  } else {
    sending_back("placebo", dummy)
  }

  two_worlds.run(play, worlds => {
    (study, efe) = (study_with_proposal(), panel_member("efe"))
    outsiders = [copy study.ada, signed_in("admin"), copy study.dayo]
    _ = worlds.secretly_either(
      owner: study.bola,
      outsiders: outsiders,
      () => {
        // The comparison needs the worlds to differ for Bola, and not even she is shown who
        // decided.
        study.bola.send(Server.marks.take_back("placebo"))
        study.bola.post_call(decision)
      },
      () => efe.post_call(decision),
    )
    try_deciding(study, outsiders)
  })
}

test "only a coordinator can tell what a member's email address is" with scenarios {
  set_time_limit(5m)
  two_worlds.run(play, worlds => {
    (admin, study) = (signed_in("admin"), study_with_proposal())
    outsiders = [copy study.ada, copy study.bola, anonymous()]
    _ = worlds.secretly_either(
      owner: admin,
      outsiders: outsiders,
      () => admin.post_call(Server.people.invite("Ann", "ann@example.com", :panel)),
      () => admin.post_call(Server.people.invite("Ann", "amy@example.com", :panel)),
    )
    try_deciding(study, outsiders)
  })
}

test "only a coordinator can tell when someone last took part" with scenarios {
  set_time_limit(5m)
  two_worlds.run(play, worlds => {
    study = study_with_proposal()
    outsiders = [copy study.ada, copy study.bola, copy study.dayo, anonymous()]
    study.bola.send(Server.posts.reply(1, "Hello"))
    _ = worlds.secretly_either(
      owner: signed_in("admin"),
      outsiders: outsiders,
      () => edit_between(study.bola, 1m, 2m),
      () => edit_between(study.bola, 2m, 1m),
    )
    try_deciding(study, outsiders)
  })
}

fn edit_between(author: TestClient, wait_before: Duration, wait_after: Duration) -> Reply {
  wait(wait_before)
  reply = author.post_call(editing_reply("Hello", "Good day"))
  wait(wait_after)
  reply
}

// The comparison can't make up these calls, since a word and its explanation have to agree.
fn try_deciding(study: Study, outsiders: [TestClient]) {
  for word in ["mri", "half", "gets"] {
    study.block(word)
    _ = study.ada.send(proposing(word, "Plain words."))
  }

  for outsider in outsiders {
    _ = outsider.post_call(sending_back("mri", "Plain words."))
    _ = outsider.post_call(approving("half", "Plain words."))
    _ = outsider.post_call(Server.explanations.withdraw("gets", Seen<Wording>.of("Plain words.")))
  }
}

// What may be used is listed after `except`, so that a route that's added later is refused too.
const only_when_signed_in = """
  /_calls/* except /_calls/account/sign_in /_calls/account/join /_calls/reset/* /_calls/session
  /_calls/sign_out
  """

const not_for_researchers =
  "/_calls/people/* /_calls/marks/* /_calls/reviews/* except /_calls/reviews/waiting"

// This is called for each of two users, on one server.
fn set_up_users(name: Str) -> Customer {
  (user, signed_out, admin) = (panel_member(name), panel_member("old-{name}"), signed_in("admin"))
  expect signed_out.post("/_calls/sign_out", "").status() == 204
  (researcher, _) = invited("researcher-{name}", :researcher)
  (leaver, leaver_id) = invited("left-{name}", :coordinator)
  change_own_post(user, name)
  for marker in [copy user, panel_member("friend-{name}")] { marker.send(Server.marks.add(name)) }
  _ = researcher.send(proposing(name, "A wading bird."))
  Customer {
    people: [user],
    staff: [copy admin, copy researcher],
    staff_only: ["/_calls/people/*", "/_calls/explanations/*", "/_calls/ranking/*"],
    refused: [(signed_out, only_when_signed_in), (researcher, not_for_researchers)],
    leavers: [(leaver, admin.new_call(Server.people.set_disabled(leaver_id, true)))],
  }
}

// The test can't make up these calls, since a post's place and its text have to agree.
fn change_own_post(author: TestClient, name: Str) {
  draft = Writing { title: "Visits", body: "A draft by {name}" }
  final = Writing { ..draft, body: "A question from {name}" }
  id = author.send(starting("Visits", draft.body))
  _ = author.send(Server.posts.rewrite(id, 1, Edit.of(draft, final)))
  author.send(Server.posts.reply(id, "A slip by {name}"))
  author.send(Server.posts.remove(id, 2, Seen.of(Writing {
    title: none,
    body: "A slip by {name}",
  })))
}
