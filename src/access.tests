import calls { Edit, Seen }
import server/access_test { Customer }
import server/scenarios { TestClient, anonymous }
import server/two_worlds
import ./account { joined, signed_in }
import ./discussions { starting }
import ./main { play }
import ./people { invited, panel_member }
import ./posts { Writing }
import ./marks { new_study }

// This fails if a user can see or change what's another's, or use what's not for their role. It
// finds each export by itself.
test "each route keeps users apart" with scenarios {
  set_time_limit(5m)
  access_test.run(play, set_up_users, [
    :shared("/_calls/account/join"),
    :shared("/_calls/reset/*"),
    :shared("/_calls/discussions/*"),
    :shared("/_calls/posts/in_discussion"),
    :shared("/_calls/posts/reply"),
    :shared_input("/_calls/marks/*", "written"),  // Words come from everyone's posts.
  ])
}

// The test above lets a `:shared` route send anything. This one plays a scene twice, changing only
// a secret, and fails if any route then sends an outsider something different.
test "only a coordinator can tell what a member's email address is" with scenarios {
  set_time_limit(5m)
  two_worlds.run(play, worlds => {
    (admin, bo) = (signed_in("admin"), new_study().bola)
    bo.send(Server.marks.add("cohort"))
    _ = worlds.secretly_either(
      owner: admin,
      outsiders: [bo, anonymous()],
      () => admin.post_call(Server.people.invite("Ann", "ann@example.com", :panel)),
      () => admin.post_call(Server.people.invite("Ann", "amy@example.com", :panel)),
    )
  })
}

test "nobody else can tell that one person has marked a word" with scenarios {
  set_time_limit(5m)
  two_worlds.run(play, worlds => {
    study = new_study()
    study.dayo.send(Server.marks.add("mri"))
    _ = worlds.secretly(
      owner: study.bola,
      outsiders: [study.ada, signed_in("admin"), anonymous()],
      () => study.bola.post_call(Server.marks.add("cohort")),
    )
  })
}

test "nobody else can tell who blocked a word, or how many marked it" with scenarios {
  set_time_limit(5m)
  two_worlds.run(play, worlds => {
    (study, efe, femi) = (new_study(), panel_member("efe"), panel_member("femi"))
    study.dayo.send(Server.marks.add("cohort"))
    _ = worlds.secretly_either(
      owner: study.bola,
      outsiders: [study.ada, signed_in("admin"), study.dayo],
      () => study.bola.post_call(Server.marks.add("cohort")),
      () => {
        efe.send(Server.marks.add("Cohort"))
        femi.post_call(Server.marks.add("COHORT"))
      },
    )
  })
}

// What may be used is listed after `except`, so that a route that's added later is refused too.
const only_when_signed_in = """
  /_calls/* except /_calls/account/sign_in /_calls/account/join /_calls/reset/* /_calls/session
  /_calls/sign_out
  """

// This is called for each of two users, on one server.
fn set_up_users(name: Str) -> Customer {
  (user, signed_out, admin) = (joined(name), joined("old-{name}"), signed_in("admin"))
  expect signed_out.post("/_calls/sign_out", "").status() == 204
  (researcher, _) = invited("researcher-{name}", :researcher)
  (leaver, leaver_id) = invited("left-{name}", :coordinator)
  change_own_post(user, name)
  user.send(Server.marks.add(name))
  Customer {
    people: [user],
    staff: [copy admin, copy researcher],
    staff_only: ["/_calls/people/*", "/_calls/explanations/*"],
    refused: [(signed_out, only_when_signed_in), (researcher, "/_calls/people/* /_calls/marks/*")],
    leavers: [(leaver, admin.new_call(Server.people.set_disabled(leaver_id, true)))],
  }
}

// The test can't make up these calls, since a post's place and its text have to agree.
fn change_own_post(author: TestClient, name: Str) {
  draft = Writing { title: "Visits", body: "A draft by {name}" }
  final = Writing { ..draft, body: "A question from {name}" }
  id = author.send(starting("Visits", draft.body))
  _ = author.send(Server.posts.rewrite(id, 1, Edit.of(draft, final)))
  author.send(Server.posts.reply(id, "A slip by {name}"))
  author.send(Server.posts.remove(id, 2, Seen.of(Writing {
    title: none,
    body: "A slip by {name}",
  })))
}
