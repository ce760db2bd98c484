// These tests break each rule in rules.stet on purpose. The mutations never do, so nothing else
// would notice if a rule were weakened or removed.

import ../share/words { plain_words }

// Ada is a researcher and Chidi is the coordinator. Everyone else is on the panel.
table role_for(user_id: Str) -> Role {
  "ada"   => :researcher
  "chidi" => :coordinator
  else    => :panel
}

fn post_by(author_id: Str, body: Body, title: Title? = none) -> Post {
  writing = Writing { title, body }
  Post { author_id, author_role: role_for(author_id), written_at: Moment.epoch(), writing }
}

fn removed(post: Post) -> Post { Post { ..post, writing: none } }

fn mark(edit db: State, word: Word, member_id: Str) {
  db.marks.put((word, member_id), Mark { spelling: word })
}

fn block(edit db: State, word: Word) { db.terms.put(word, Term { spelling: word }) }

fn propose(edit db: State, word: Word, text: Wording, author_id: Str = "ada") {
  db.proposals.put(word, Proposal { text, author_id })
}

fn remember(edit db: State, word: Word, user_id: Str) { db.proposers.put((word, user_id), ()) }

fn approve(edit db: State, word: Word, text: Wording, author_id: Str = "ada") {
  db.explanations.put(word, Explanation { text, author_id })
}

// Bola has marked "cohort". "MRI" and "placebo" are blocked, and Ada has proposed an explanation of
// "placebo". "Trial" has been explained. The other proposals are ones that can't be approved.
// Femi and Chidi have proposed before, and "dose" and "trial" are from before proposers were saved.
fn sample_state() -> State {
  var sample = State {}
  for id in ["dayo", "efe"] { sample.names.insert(id, "Dayo Ojo") }
  sample.posts.insert((1, 1), post_by("ada", "Half of the cohort gets a placebo.", title: "Plans"))
  sample.posts.insert((3, 1), removed(post_by("bola", "My aunt's address", title: "Visits")))
  mark(edit sample, "cohort", "bola")
  for word in ["mri", "placebo", "trial", "scan", "dose", "gene", "side effect"] {
    block(edit sample, word)
  }

  propose(edit sample, "placebo", "A dummy pill.")
  approve(edit sample, "trial", "A test.")
  propose(edit sample, "trial", "A study.", author_id: "chidi")
  propose(edit sample, "scan", "An MRI.")
  propose(edit sample, "dose", "An amount.", author_id: "bola")
  sample.proposals.put("gene", Proposal { text: "DNA.", author_id: "ada", concern: :hard_words })
  for id in ["ada", "chidi", "femi"] { remember(edit sample, "placebo", id) }
  for word in ["gene", "trial"] { remember(edit sample, word, "chidi") }
  sample.last_changes.put("bola", Moment.epoch() + 1h)
  sample
}

// Returns the name of the rule that stops `user_id` from making this edit, if one does.
fn broken_rule(user_id: Str, make_edit: fn(edit State)) -> Text? {
  before = sample_state()
  var after = copy before
  var tx = saved_state.fake_tx(user_id, Moment.epoch(), role_for(user_id).rank())
  make_edit(edit after)
  saved_state.run_rules(before, after, edit tx)
  tx.broken_rule.map(error => "{error.text()}")
}

test "only a coordinator can set someone else's name" {
  expect broken_rule(each("bola", "chidi"), db => db.names.put("bola", "Bola")) is none
  expect broken_rule("ada", db => db.names.put("bola", "Bola"))
    == "only a coordinator can set someone else's name"
}

// Dayo and Efe have shared a name since before there was this rule.
test "nobody takes a name that another account has" {
  rule = "nobody takes a name that another account has"
  expect broken_rule(each("bola", "chidi"), db => db.names.put("bola", "dayo  OJO")) == rule
  expect broken_rule("chidi", db => {
    for id in ["ada", "bola"] { db.names.put(id, "Ann") }
  }) == rule

  expect broken_rule("efe", db => db.names.put("efe", each("DAYO OJO", "Efe"))) is none
}

test "nobody writes what shows as nothing" {
  rule = "nobody writes what shows as nothing"
  expect broken_rule("ada", db => db.names.put("ada", "\u{ad}")) == rule
  expect broken_rule("ada", db => db.posts.put((1, 2), post_by("ada", "\u{ad}"))) == rule
  expect broken_rule("ada", db => db.posts.put((2, 1), post_by("ada", "Hi", title: "\u{ad}")))
    == rule
  expect broken_rule("ada", db => propose(edit db, "mri", "\u{ad}")) == rule
}

test "nobody posts in someone else's name or role" {
  rule = "nobody posts in someone else's name or role"
  expect broken_rule("bola", db => db.posts.put((1, 2), post_by("bola", "Hello"))) is none
  expect broken_rule("dayo", db => db.posts.put((1, 2), post_by("bola", "Hello"))) == rule

  in_disguise = Post { ..post_by("ada", "Hello"), author_role: :panel }
  expect broken_rule("ada", db => db.posts.put((1, 2), in_disguise)) == rule
}

test "only its author changes a post, though a coordinator may remove it" {
  rule = "only its author changes a post, though a coordinator may remove it"
  reworded = post_by("ada", "Everyone gets the medicine.", title: "Plans")
  expect broken_rule("ada", db => db.posts.put((1, 1), reworded)) is none
  expect broken_rule(each("bola", "chidi"), db => db.posts.put((1, 1), reworded)) == rule
  expect broken_rule("chidi", db => db.posts.put((1, 1), removed(reworded))) is none
  expect broken_rule("bola", db => db.posts.put((1, 1), removed(reworded))) == rule
  expect broken_rule("ada", db => db.posts.remove((1, 1))) == rule
  expect broken_rule("chidi", db => db.posts.put((1, 1), removed(post_by("chidi", "Mine")))) == rule
}

test "not even its author can bring back a post that has been removed" {
  expect broken_rule("bola", db => db.posts.put((3, 1), post_by("bola", "Again", title: "Visits")))
    == "a removed post stays removed"
}

test "only a panel member marks a word, in their own name" {
  rule = "only a panel member marks a word, in their own name"
  expect broken_rule("dayo", db => mark(edit db, "half", "dayo")) is none
  expect broken_rule("dayo", db => mark(edit db, "half", "bola")) == rule
  expect broken_rule("ada", db => mark(edit db, "half", "ada")) == rule
  expect broken_rule("chidi", db => mark(edit db, "half", "chidi")) == rule
  expect broken_rule("dayo", db => db.marks.remove(("cohort", "bola"))) == rule
}

test "a word is blocked by its second mark, and no sooner" {
  expect broken_rule("dayo", db => mark(edit db, "cohort", "dayo"))
    == "a word is blocked once two people have marked it"

  rule = "a block takes two people's marks, and isn't erased"
  expect broken_rule("bola", db => block(edit db, "cohort")) == rule
  expect broken_rule("ada", db => db.terms.remove("placebo")) == rule
  expect broken_rule("dayo", db => {
    mark(edit db, "cohort", "dayo")
    block(edit db, "cohort")
  }) is none
}

test "a researcher can't post a blocked word" {
  rule = "a researcher can't post a blocked word"
  author = each("ada", "chidi")
  expect broken_rule(author, db => db.posts.put((1, 2), post_by(author, "A Placebo."))) == rule
  expect broken_rule(author, db => db.posts.put((2, 1), post_by(author, "Hi", title: "Placebo")))
    == rule
  expect broken_rule("ada", db => db.posts.put((1, 1), post_by("ada", "placebo"))) == rule
  expect broken_rule("ada", db => db.posts.put((1, 2), post_by("ada", "Placebo's"))) == rule
  expect broken_rule("ada", db => db.posts.put((1, 2), post_by("ada", "No side-effect yet")))
    == rule
  expect broken_rule("ada", db => db.posts.put((1, 2), post_by("ada", "Side, effect"))) is none
  expect broken_rule(author, db => db.posts.put((1, 2), post_by(author, "Cohort placebos"))) is none
  expect broken_rule("bola", db => db.posts.put((1, 2), post_by("bola", "Placebo?"))) is none
}

test "only a researcher writes an explanation, in their own name" {
  rule = "only a researcher writes an explanation, in their own name"
  word = each("mri", "placebo")
  expect broken_rule("ada", db => propose(edit db, word, "Plain words.")) is none
  expect broken_rule("bola", db => propose(edit db, word, "Plain words.", author_id: "bola"))
    == rule
  expect broken_rule(each("bola", "chidi"), db => propose(edit db, word, "Plain words.")) == rule
}

test "an explanation has neither its own word nor a blocked one" {
  rule = "an explanation has neither its own word nor a blocked one"
  expect broken_rule(
    "ada",
    db => propose(
      edit db,
      "mri",
      each("An MRI.", "No Placebo.", "MRI's", "Placebo's", "No side effect."),
    ),
  ) == rule
  expect broken_rule("ada", db => propose(edit db, "mri", "A trial for the cohort.")) is none
  expect broken_rule("bola", db => approve(edit db, "scan", "An MRI.")) == rule
}

test "only a panel member approves a proposal, and not if they've proposed one" {
  rule = "only a panel member approves a proposal, and not if they've proposed one"
  expect broken_rule("bola", db => approve(edit db, "placebo", "A dummy pill.")) is none
  expect broken_rule(each("ada", "chidi"), db => approve(edit db, "placebo", "A dummy pill."))
    == rule
  expect broken_rule("bola", db => approve(edit db, each("placebo", "mri"), "Other words.")) == rule
  expect broken_rule("bola", db => approve(edit db, "dose", "An amount.", author_id: "bola"))
    == rule
  expect broken_rule("femi", db => approve(edit db, "placebo", "A dummy pill.")) == rule
  expect broken_rule("bola", db => approve(edit db, "gene", "DNA.")) == rule
  expect broken_rule("bola", db => db.explanations.remove("trial")) == rule
}

test "a post's text has the words of its title, and then those of its body" (writing: Writing) {
  expect words.all_in(writing.text())
    == plain_words(writing.title else "") + plain_words(writing.body)
}

fn send_back(edit db: State, word: Word, concern: Concern? = :unclear) {
  _ = db.proposals.update(word, proposal => { proposal.concern = concern })
}

test "only a panel member sends back an explanation, and not if they've proposed one" {
  rule = "only a panel member sends back an explanation, and not if they've proposed one"
  expect broken_rule("bola", db => send_back(edit db, "placebo")) is none
  expect broken_rule(each("ada", "chidi"), db => send_back(edit db, "placebo")) == rule
  expect broken_rule("femi", db => send_back(edit db, "placebo")) == rule
  expect broken_rule("bola", db => send_back(edit db, each("dose", "gene"))) == rule
  expect broken_rule("ada", db => {
    propose(edit db, "mri", "A picture.")
    send_back(edit db, "mri")
  }) == rule
}

test "only a researcher sends an explanation again, and sending it back can't reword it" {
  rule = "only a researcher writes an explanation, in their own name"
  expect broken_rule(each("ada", "chidi"), db => send_back(edit db, "gene", concern: none)) is none
  expect broken_rule("bola", db => send_back(edit db, "gene", concern: none)) == rule
  expect broken_rule("chidi", db => propose(edit db, "gene", "DNA.", author_id: "chidi")) == rule
  expect broken_rule("bola", db => {
    propose(edit db, "placebo", "Other words.")
    send_back(edit db, "placebo")
  }) == rule
}

test "an explanation that reads the same keeps its author, and only a researcher can retype it" {
  rule = "only a researcher writes an explanation, in their own name"
  retyped = each("A dummy pill. ", "A  dummy\npill.", "A dum\u{ad}my\u{a0}pill.")
  expect broken_rule("chidi", db => propose(edit db, "placebo", retyped)) is none
  expect broken_rule("chidi", db => propose(edit db, "placebo", retyped, author_id: "chidi"))
    == rule
  expect broken_rule("bola", db => {
    propose(edit db, "placebo", retyped)
    send_back(edit db, "placebo")
  }) == rule
}

test "a proposal stays until it's approved, or a researcher withdraws it" {
  expect broken_rule(each("ada", "chidi"), db => db.proposals.remove("placebo")) is none
  expect broken_rule("bola", db => db.proposals.remove(each("placebo", "dose", "gene")))
    == "a proposal stays until it's approved, or a researcher withdraws it"
  expect broken_rule("bola", db => {
    approve(edit db, "placebo", "A dummy pill.")
    db.proposals.remove("placebo")
  }) is none
}

test "whoever proposes an explanation of a word is remembered for good" {
  rule = "whoever proposes an explanation of a word is remembered for good"
  expect broken_rule("ada", db => db.proposers.remove(("placebo", "femi"))) == rule
  expect broken_rule(each("ada", "bola"), db => remember(edit db, "placebo", "bola")) == rule
  expect broken_rule("ada", db => db.proposals.remove("dose")) == rule
  expect broken_rule("ada", db => propose(edit db, "dose", "How much.")) == rule
  expect broken_rule("chidi", db => propose(edit db, "dose", "An  amount.", author_id: "bola"))
    == rule
  expect broken_rule("bola", db => approve(edit db, "trial", "A study.", author_id: "chidi"))
    == rule
  expect broken_rule("ada", db => {
    remember(edit db, "dose", "bola")
    propose(edit db, "dose", "How much.")
  }) is none
}

test "only a word that has been blocked is explained" {
  expect broken_rule("ada", db => propose(edit db, each("mri", "trial"), "Plain words.")) is none
  expect broken_rule("ada", db => propose(edit db, each("cohort", "half"), "Plain words."))
    == "only a word that has been blocked is explained"
}

test "nobody changes another's time of taking part, or sets their own back" {
  rule = "nobody changes another's time of taking part, or sets their own back"
  later = Moment.epoch() + 2h
  expect broken_rule("ada", db => db.last_changes.put("ada", later)) is none
  expect broken_rule(each("ada", "chidi"), db => db.last_changes.put(each("bola", "dayo"), later))
    == rule
  expect broken_rule("bola", db => db.last_changes.put("bola", Moment.epoch())) == rule
  expect broken_rule("bola", db => db.last_changes.remove("bola")) == rule
  expect broken_rule("ada", db => {
    _ = db.posts.update((1, 1), post => { post.written_at = Moment.epoch() - 1h })
  }) == rule
}

test "a panel member's time only changes with a post" {
  rule = "a panel member's time only changes with a post"
  (action, later) = (each("post", "mark", "unmark", "approve", "send back"), Moment.epoch() + 2h)
  broken = broken_rule("bola", db => {
    match action {
      "post" => db.posts.put((1, 2), post_by("bola", "Hello"))
      "mark" => mark(edit db, "half", "bola")
      "unmark" => db.marks.remove(("cohort", "bola"))
      "approve" => approve(edit db, "placebo", "A dummy pill.")
      else => send_back(edit db, "placebo")
    }

    db.record_change("bola", later)
  })

  expect if action == "post" { broken is none } else { broken == rule }
}

test "the check at a start finds an explanation of a word that was never blocked" {
  var db = sample_state()
  expect db.has_term_for_each_explanation()
  if each(true, false) {
    propose(edit db, "half", "A part.")
  } else {
    approve(edit db, "half", "A part.")
  }

  expect not db.has_term_for_each_explanation()
}

test "the proofs of secrecy swap all of the marks, and nothing else" {
  var other = State {}
  mark(edit other, "half", "dayo")
  swapped = sample_state().with_marks_of(other)
  expect swapped.marks.all().keys() == [("half", "dayo")]
  expect swapped.is_blocked("placebo") and swapped.posts.size() == 2
}

// As at a start, no word was blocked before.
test "and the invariants make that check" {
  var db = State {}, tx = saved_state.fake_tx("ada", Moment.epoch())
  approve(edit db, "half", "A part.")
  saved_state.run_rules(db, db, edit tx)
  expect tx.broken_rule.map(error => "{error.text()}")
    == "every saved explanation is of a word that has been blocked"
}
