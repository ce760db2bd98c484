// Opens the data folders that four earlier releases wrote, one in each section below. Never write
// one of them again with a newer release.
import calls { Edit, Seen }
import test_tabs { css }
import server/scenarios { checkpoint, kill, start, wait, write_file }
import ./glossary
import ./main { play }
import ./marks
import ./people
import ./posts { Writing }
import ./reviews
import ./ranking
import ./testing/accounts { id_of, mailed_code, signed_in, times }
import ./testing/requests {
  approving, name_is_taken, proposing, refusal_for, renaming, sending_back, withdrawing,
}
import ./testing/studies { Study, ranked, refusal_of }

with scenarios

fn study_saved_in(files: [(Str, [u8])]) -> Study {
  // Every scene numbers its calls alike, so the old ones have to be too old to count as repeats.
  wait(48h)
  kill()
  for (name, bytes) in files { write_file("data/{name}", bytes) }
  start([])
  Study { ada: signed_in("ada"), bola: signed_in("bola"), dayo: signed_in("dayo") }
}

// ## The release before possessives
// src/forum_before_possessives is from the release of saved/0002, in which a mark on an 's form was
// a mark on its plain word. Ada and Efe were researchers, and Bola, Dayo and Femi were on the
// panel.
// - Ada posted "We study Pick's disease. Please pick a day.", and Bola and Dayo marked "Pick's".
// - Bola replied with just a soft hyphen.
// - Dayo took the name "bola", Femi's became a soft hyphen, and Gbenga was invited as "ada".
// - Ada started discussion 2, whose title is a soft hyphen. Its message is `second_message`.
// - Bola marked "Parkinson's", and she and Dayo blocked its other long words, but not "ma‘aikata".
// - Ada's "A disease." was approved for "Alzheimer's", and Efe's "A group." for "cohort".
// - Efe proposed "A protein." for "amyloid", and Ada a soft hyphen for "dose".

const files_before_possessives = embed "forum_before_possessives/"

const second_message = "Alzheimer’s, Parkinson's, amyloid, cohort, dose, ma'aikata and ma‘aikata."

test "an old forum's posts, names and explanations all open" {
  play(() => {
    study = study_saved_in(files_before_possessives)
    expect study.ada.send(Server.posts.in_discussion(1))
        .map(it => (it.author, it.writing?.body else ""))
      == [("ada", "We study Pick's disease. Please pick a day."), ("bola", "\u{ad}")]
    opening = study.ada.send(Server.posts.in_discussion(2))[0].writing else never
    expect opening.title == "\u{ad}" and opening.body == second_message
    expect signed_in("admin").send(Server.people.list()).map(it => it.name).sorted()
      == ["Study coordinator", "ada", "ada", "bola", "bola", "efe", "\u{ad}"]
    expect study.bola.send(Server.reviews.waiting()).map(it => it.review.text)
      == ["A protein.", "\u{ad}"]
    expect study.bola.send(Server.glossary.for_reader()).explanation_of("cohort") == "A group."
  })
}

test "an opening quote in an old post counts as an apostrophe" {
  play(() => {
    expect study_saved_in(files_before_possessives).ada
        .send(Server.glossary.details("ma'aikata")).uses
      == 2
  })
}

test "old invisible writing can be replaced, removed or sent back, but not sent again" {
  play(() => {
    study = study_saved_in(files_before_possessives)
    _ = signed_in("femi").send(renaming("\u{ad}", "Femi"))
    study.bola.send(Server.posts.remove(1, 2, Seen.of(Writing { title: none, body: "\u{ad}" })))

    was = Writing { title: "\u{ad}", body: second_message }
    expect study.ada.send(Server.posts.rewrite(2, 1, Edit.of(was, Writing {
      ..was,
      body: "Hi",
    }))) fails e and e.message == "Enter a title of up to 120 characters."

    _ = study.ada.send(Server.posts.rewrite(2, 1, Edit.of(was, Writing {
      title: "Hi",
      body: "Hi",
    })))

    study.bola.send(sending_back("dose", "\u{ad}"))
    expect study.ada.send(proposing("dose", "\u{ad}", was: "\u{ad}")) fails e
      and e.message == "Explain it in up to 200 characters."
    _ = study.ada.send(proposing("dose", "An amount.", was: "\u{ad}"))
  })
}

test "accounts that already share a name keep it, until they give it up" {
  play(() => {
    study = study_saved_in(files_before_possessives)
    for member in [copy study.bola, copy study.dayo] { member.send(Server.posts.reply(1, "Hello")) }
    expect study.ada.send(Server.posts.in_discussion(1))[2..].map(it => it.author)
      == ["bola", "bola"]

    since = checkpoint()
    signed_in("admin").send(Server.people.invite("ada", "gbenga@example.com", :panel))
    expect not mailed_code("gbenga", since).is_empty()

    _ = study.dayo.send(renaming("bola", "Bola"))
    _ = study.dayo.send(renaming("Bola", "Dayo"))
    expect study.dayo.send(renaming("Dayo", "bola")) fails e and e.message == name_is_taken
  })
}

test "an old author can't decide on their word, even once their wording has gone" {
  is_withdrawn = each(true, false)
  play(() => {
    (study, efe, coordinator) =
      (study_saved_in(files_before_possessives), signed_in("efe"), signed_in("admin"))
    coordinator.send(Server.people.set_role(id_of(coordinator, "efe"), :panel))
    if is_withdrawn { study.ada.send(withdrawing("amyloid", "A protein.")) }
    _ = study.ada.send(
      proposing("amyloid", "Sticky.", was: if is_withdrawn { none } else { "A protein." })
    )
    _ = study.ada.send(proposing("cohort", "Everyone.", was: "A group."))
    study.bola.send(approving("cohort", "Everyone."))
    _ = study.ada.send(proposing("cohort", "All of you.", was: "Everyone."))

    offered = [copy study.bola, efe].map(
      member => member.send(Server.reviews.waiting()).map(it => it.review.word).join(" ")
    )
    expect offered == ["amyloid cohort dose", "dose"]
  })
}

test "old marks, blocks and explanations stay with the plain word, and are listed under it"
    with test_tabs {
  play(() => {
    study = study_saved_in(files_before_possessives)
    expect ranked(study) == ["ma'aikata 2", "pick 2", "amyloid 1", "dose 1"]
    expect refusal_of(study, each("Pick a day", "Pick's")) == refusal_for("pick")

    tab = study.bola.open_tab("/words")
    expect tab.texts(css("dt")) == ["Alzheimer", "cohort"]
    tab.visit("/discussions/2")
    expect tab.has_text(css(".body"), "Alzheimer’s (A disease.), Parkinson's, amyloid")

    tab.visit("/my-words")
    tab.click("Unmark pick")
    expect tab.texts(css(".my-words .headword")).join(" ")
      == "Alzheimer amyloid cohort dose ma'aikata Parkinson"

    study.dayo.send(Server.marks.add("Parkinson's"))
    expect refusal_of(study, "Parkinson's") is none
    study.dayo.send(Server.marks.add("Parkinson"))
    expect refusal_of(study, "Parkinson's") == refusal_for("Parkinson")
  })
}

// ## The release before phrases
// src/forum_before_phrases is from the release of saved/0003. Ada posted "A lumbar puncture is done
// in the lumbar area." Bola and Dayo blocked "lumbar", which was explained, and "puncture". They
// then took the names "Sa'id" and "Sa’id". Efe is on the panel too.

const files_before_phrases = embed "forum_before_phrases/"

test "a forum from before phrases opens as it was" with test_tabs {
  play(() => {
    study = study_saved_in(files_before_phrases)
    expect ranked(study) == ["puncture 1"]
    expect study.ada.open_tab("/discussions/1").texts(css(".body"))
      == ["A lumbar (lower back) puncture is done in the lumbar (lower back) area."]
    for member in [copy study.bola, copy study.dayo] {
      expect member.send(Server.glossary.for_reader()).own_marks.keys() == ["lumbar", "puncture"]
      member.send(Server.posts.reply(1, "Hello"))
    }

    expect study.ada.send(Server.posts.in_discussion(1)).map(it => it.author)
      == ["ada", "Sa'id", "Sa’id"]
  })
}

test "old names that differ only in their apostrophe are kept, but nobody else can take one" {
  play(() => {
    study = study_saved_in(files_before_phrases)
    _ = study.dayo.send(renaming("Sa’id", "SA’ID"))
    expect signed_in("efe").send(renaming("efe", "Sa‘id")) fails e and e.message == name_is_taken
  })
}

test "a phrase in an old post can be marked, and is counted" {
  play(() => {
    study = study_saved_in(files_before_phrases)
    study.block("lumbar puncture")
    expect ranked(study) == ["lumbar puncture 1", "puncture 1"]
  })
}

// ## The release before people's times
// src/forum_before_times is from the release of saved/0005. On 1 March, Ada started a discussion at
// 10:00. Bola replied at 11:00 and at 12:00, edited her first reply at 13:00, and removed her
// second at 14:00. Dayo only signed in.

const files_before_times = embed "forum_before_times/"

test "a forum from before people's times opens as it was" {
  play(() => {
    expect study_saved_in(files_before_times).dayo
        .send(Server.posts.in_discussion(1))
        .map(it => (it.author, it.writing?.body else "", it.is_edited))
      == [("ada", "We meet on Friday.", false), ("bola", "Edited", true), ("bola", "", false)]
  })
}

test "each person in an old forum starts from their latest post, even a removed one" {
  play(() => {
    _ = study_saved_in(files_before_times)
    expect times() == ["ada 10:00", "bola 12:00"]
  })
}

// ## The release before addresses
// src/forum_before_addresses is from the release of saved/0006, in which a line break ended a
// phrase. Below, ⏎ is a line break and ← is U+202E, the right-to-left override.
// - Ada posted "A side effect of tau is rare in the cohort. See https://example.org/dose", and Bola
//   replied "Any side⏎effect?"
// - Bola and Dayo marked "side effect", "tau", "cohort" and "dose".
// - Ada proposed "a side⏎effect" for "tau" and for "cohort", and the second was approved.
// - Ada started "←Scans", with "The amy←loid scan takes 10 minutes, not 25." Bola and Dayo marked
//   "amyloid", and "a protein←" was approved for it. Ada then took the name "←isib".

const files_before_addresses = embed "forum_before_addresses/"

test "a forum from before addresses keeps its marks, blocks and approved explanations" {
  play(() => {
    study = study_saved_in(files_before_addresses)
    expect study.blocked() == ["dose", "side effect", "tau"]
    for member in [copy study.bola, copy study.dayo] {
      known = member.send(Server.glossary.for_reader())
      expect known.own_marks.keys() == ["amyloid", "cohort", "dose", "side effect", "tau"]
      expect known.explanation_of("cohort") == "a side\neffect"
        and known.explanation_of("amyloid") == "a protein\u{202e}"
    }
  })
}

test "an old explanation with a blocked phrase across a line break has to be reworded" {
  play(() => {
    study = study_saved_in(files_before_addresses)
    for member in [copy study.bola, copy study.dayo] {
      expect member.send(Server.reviews.waiting()).is_empty()
      expect member.send(approving("tau", "a side\neffect")) fails e
        and e.message.contains("the researchers must reword it")
    }

    expect study.ada.send(Server.ranking.worklist()).to_reword.map(it => it.word) == ["cohort"]
    expect ranked(study).has("side effect 2")
  })
}

test "a word that's only in an old address stays blocked, and can be unmarked" with test_tabs {
  play(() => {
    study = study_saved_in(files_before_addresses)
    expect ranked(study) == ["side effect 2", "tau 1", "dose 0"]
    expect refusal_of(study, "One dose") == refusal_for("dose")
    expect study.ada.open_tab("/words/dose").is_visible("Used 0 times, in 0 posts")

    tab = study.bola.open_tab("/my-words")
    tab.click("Unmark dose")
    expect not tab.texts(css(".headword")).has("dose") and study.blocked().has("dose")
  })
}

test "overrides that were saved before have no effect" with test_tabs {
  play(() => {
    tab = study_saved_in(files_before_addresses).bola.open_tab("/discussions/2")
    expect tab.texts(css("h1, .post strong, .body"))
      == ["Scans", "isib", "The amyloid (a protein) scan takes 10 minutes, not 25."]
    for path in ["/words", "/my-words"] {
      tab.visit(path)
      expect tab.texts(css(".headword")).first() == "amyloid"
    }
  })
}
