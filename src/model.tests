// Runs random calls on the real server and on a plain model of NOTES.md, and compares whether each
// is accepted, and all that the readers are then sent. The model shares no code with the server.
import calls { Edit, Seen }
import random
import server/scenarios { Reply, TestClient, kill, start, wait }
import ../share/words { plain_words, plain_words_and_phrases }
import ./explanations { Wording }
import ./glossary
import ./main { play }
import ./marks
import ./people
import ./posts { Writing }
import ./ranking
import ./reviews
import ./testing/accounts { invited, panel_member, researcher, signed_in }
import ./testing/requests { approving, proposing, sending_back, starting }

// Efe starts on the panel, and changes sides.
type Person = ada | bola | dayo | efe | coordinator

// There are few words and phrases, so that the steps often meet. They're in alphabetical order.
const alphabet: List<Text> = [
  "dose", "dose scan", "dose scan's", "dose's", "dose's scan", "ma'aikata", "ọpọlọ", "scan",
  "scan's", "scans", "well dose", "well dose scan",
]

const spellings: List<Text> = [
  "dose", "Dose’s", "DOSE'S", "Maʼaikata", "ma‘aikata", "ọpọlọ", "ỌPỌLỌ", "scan", "SCAN", "scan's",
  "scans", "dose scan", "DOSE-scan", "Dose  scan’s", "dose's–scan", "well dose", "Well-dose scan",
  "dose\r\nscan", "well \n dose",
]

const gaps = [" ", "-", ",\n", "\n", "-\n", "@", " www.scan.org/dose "]

fn key_of(written: Str) -> Text { plain_words(written).join(" ") }

data ModelPost { discussion: Int, position: Int, author: Person, writing: Writing? }
data ModelProposal { text: Wording, author: Person, is_sent_back: Bool = false }

data Model {
  is_efe_on_panel: Bool = true,
  posts: List<ModelPost> = [],
  marks: Set<(Person, Text)> = Set(),
  asked_about: Set<Text> = Set(),
  proposals: Map<Text, ModelProposal> = Map(),
  proposers: Set<(Person, Text)> = Set(),
  approved: Map<Text, Wording> = Map(),
  now: Moment = Moment.epoch(),
  took_part: Map<Person, Moment> = Map(),
}

fn Model.is_on_panel(self, who: Person) -> Bool {
  who is :bola | :dayo or (who is :efe and @is_efe_on_panel)
}

fn Model.is_blocked(self, word: Text) -> Bool { @asked_about.has(word) and not @approved.has(word) }

// A plain word covers its 's form, and a word that ends in 's matches only itself.
fn is_use_of(word: Text, used: Text) -> Bool { used == word or used == "{word}'s" }

fn Model.is_refused(self, used: Text) -> Bool {
  alphabet.any(word => @is_blocked(word) and is_use_of(word, used))
}

fn words_of(writing: Writing?) -> List<Text> {
  plain_words_and_phrases(writing?.title else "") + plain_words_and_phrases(writing?.body else "")
}

fn Model.uses(self, word: Text) -> Int {
  @posts.sum(post => words_of(post.writing).count(used => is_use_of(word, used)))
}

fn Model.post_count(self, word: Text) -> Int {
  @posts.count(post => words_of(post.writing).any(used => is_use_of(word, used)))
}

fn Model.may_post(self, who: Person, writing: Writing) -> Bool {
  @is_on_panel(who) or not words_of(writing).any(used => @is_refused(used))
}

fn Model.is_plain(self, word: Text, text: Str) -> Bool {
  not plain_words_and_phrases(text).any(used => is_use_of(word, used) or @is_refused(used))
}

fn Model.latest_wording(self, word: Text) -> Wording? {
  @proposals.get(word)?.text else @approved.get(word)
}

// The steps' texts have no invisible characters, so only their spacing can go unseen.
fn looks_like(saved: Wording?, text: Str) -> Bool {
  saved is some(wording) and wording.words().list() == text.words().list()
}

fn Model.may_decide(self, who: Person, word: Text) -> Bool {
  proposal = @proposals.get(word) else return false
  @is_on_panel(who)
    and not @proposers.has((who, word))
    and not proposal.is_sent_back
    and @is_plain(word, proposal.text)
}

// ## The steps

type Action =
  | start
  | reply
  | rewrite
  | remove
  | mark
  | take_back
  | propose
  | withdraw
  | approve
  | send_back

// Each action takes what it needs from here.
data Step { who: Person, action: Action, written: Text, title: Text, text: Text, post_index: Int }

fn any_text(edit rng: random.Rng) -> Text {
  // One that starts with "Dose" would make a phrase with a title's last word, if they were joined.
  var text = if rng.below(4) == 0 { "Dose" } else { "Well" }
  for _ in 0..rng.below(3) {
    text.add("{gaps[rng.below(gaps.size)]}{spellings[rng.below(spellings.size)]}")
  }

  text
}

fn any_step(edit rng: random.Rng, model: Model, action: Action) -> Step {
  written = spellings[rng.below(spellings.size)]
  var text = any_text(edit rng)

  // An explanation is often sent again, perhaps with a stray space.
  if model.latest_wording(key_of(written)) is some(latest) and rng.below(2) == 0 {
    text = "{latest}{["", " ", "\n"][rng.below(3)]}"
  }

  Step {
    who: Person.all[rng.below(Person.all.size)],
    action,
    written,
    title: any_text(edit rng),
    text,
    post_index: rng.below(max(1, model.posts.size)),
  }
}

// Left to chance, few runs would get as far as an approval. So marks and explanations come more
// often, and this looks for a step that's allowed as often as for one that's refused.
fn next_step(edit rng: random.Rng, model: Model) -> Step {
  actions = Action.all[..] + [Action.mark, :mark, :propose, :propose, :approve]
  action = if model.posts.is_empty() { :start } else { actions[rng.below(actions.size)] }
  var step = any_step(edit rng, model, action)
  should_be_allowed = rng.below(2) == 0
  for _ in 0..30 {
    var trial = copy model
    if trial.apply(step) == should_be_allowed { break }
    step = any_step(edit rng, model, action)
  }

  step
}

const step_count = 150

test "the steps reach every action, both allowed and refused" {
  var seen = Map<(Action, Bool), Int>(), explained_phrases = 0
  for seed in 0..10 {
    var rng = random.new(u64(seed)), model = Model {}
    for _ in 0..step_count {
      step = next_step(edit rng, model)
      seen.get_or_insert((step.action, model.apply(step)), 0) += 1
    }

    explained_phrases += model.approved.count((word, _) => word.has(' '))
  }

  expect seen.size == 2 * Action.all.size and seen.all((_, count) => count >= 5)
  expect explained_phrases >= 5
}

// Returns whether the step is allowed, and changes nothing if it isn't.
fn Model.apply(edit self, step: Step) -> Bool {
  Step { who, text, .. } = step
  word = key_of(step.written)
  match step.action {
    :start | :reply => {
      is_reply = step.action is :reply
      writing = Writing { title: if is_reply { none } else { step.title }, body: text }
      if not @may_post(who, writing) { return false }
      discussion = if is_reply {
        @posts[step.post_index].discussion
      } else {
        @posts.count(it => it.position == 1) + 1
      }

      position = @posts.count(it => it.discussion == discussion) + 1
      @posts.push(ModelPost { discussion, position, author: who, writing })
      @took_part[who] = @now
    }
    :rewrite => {
      post = copy @posts[step.post_index]
      was = post.writing else return false
      writing = Writing { ..was, body: text }
      if post.author != who or (writing != was and not @may_post(who, writing)) { return false }
      if writing != was { @took_part[who] = @now }
      @posts[step.post_index].writing = writing
    }
    :remove => {
      if @posts[step.post_index].author != who and who is not :coordinator { return false }
      if @posts[step.post_index].writing is not none { @took_part[who] = @now }
      @posts[step.post_index].writing = none
    }
    :mark => {
      if not @is_on_panel(who) or @uses(word) == 0 { return false }
      _ = @marks.add((who, word))
      if Person.all.count(it => @marks.has((it, word))) >= 2 { _ = @asked_about.add(word) }
    }
    :take_back => {
      if not @is_on_panel(who) { return false }
      _ = @marks.swap_remove((who, word))
    }
    :propose => {
      if @is_on_panel(who) or not @asked_about.has(word) { return false }
      if not @is_plain(word, text) or looks_like(@approved.get(word), text) { return false }
      is_resent = looks_like(@proposals.get(word)?.text, text)
      author = if is_resent { @proposals[word].author } else { who }
      is_unchanged = @proposals.get(word) is some(was) and was.text == text and not was.is_sent_back
      if not is_unchanged { @took_part[who] = @now }
      @proposals[word] = ModelProposal { text, author }
      _ = @proposers.add((who, word))
    }
    :withdraw => {
      if @is_on_panel(who) or not @proposals.has(word) { return false }
      _ = @proposals.swap_remove(word)
      @took_part[who] = @now
    }
    :approve => {
      if not @may_decide(who, word) { return false }
      @approved[word] = @proposals[word].text
      _ = @proposals.swap_remove(word)
    }
    :send_back => {
      if not @may_decide(who, word) { return false }
      @proposals[word].is_sent_back = true
    }
  }

  true
}

// Sends the step from a screen that's up to date.
fn send(client: TestClient, step: Step, model: Model) -> Reply {
  Step { written, text, .. } = step
  if step.action is :start { return client.post_call(starting(step.title, text)) }
  ModelPost { discussion, position, writing, .. } = model.posts[step.post_index]
  shown = writing else Writing { title: none, body: "Removed" }
  word = key_of(written)
  proposed: Wording = model.proposals.get(word)?.text else "Nothing"
  match step.action {
    :start => never
    :reply => client.post_call(Server.posts.reply(discussion, text))
    :rewrite => client.post_call(Server.posts.rewrite(discussion, position, Edit.of(shown, Writing {
      ..shown,
      body: text,
    })))
    :remove => client.post_call(Server.posts.remove(discussion, position, Seen.of(shown)))
    :mark => client.post_call(Server.marks.add(written))
    :take_back => client.post_call(Server.marks.take_back(written))
    :propose => client.post_call(proposing(written, text, was: model.latest_wording(word)))
    :withdraw => client.post_call(Server.explanations.withdraw(written, Seen.of(proposed)))
    :approve => client.post_call(approving(word, proposed))
    :send_back => client.post_call(sending_back(word, proposed))
  }
}

// ## What the readers are sent

fn expect_words(client: TestClient, who: Person, model: Model) {
  known = client.send(Server.glossary.for_reader())
  expect known.entries.size == model.asked_about.size

  // Each word is listed under a spelling of itself, and not of its other form.
  expect known.entries.all((word, entry) => key_of(Str(entry.spelling)) == word)
  expect known.own_marks.all((word, spelling) => key_of(Str(spelling)) == word)
  for word in alphabet {
    expect known.is_blocked(word) == model.is_blocked(word)
    expect known.explanation_of(word) == model.approved.get(word)
    shown = if model.asked_about.has(word) { word } else { Text(word.strip_suffix("'s") else word) }
    expect known.explanation_of(known.shown_as(word)) == model.approved.get(shown)
    expect known.own_marks.has(word) == (model.is_on_panel(who) and model.marks.has((who, word)))
  }

  expect client.send(Server.reviews.waiting()).map(it => (it.review.word, Text(it.author)))
    == alphabet
      .filter(word => model.may_decide(who, word))
      .map(word => (word, name_of(model.proposals[word].author)))
}

fn name_of(who: Person) -> Text {
  if who is :coordinator { "Study coordinator" } else { who.name }
}

fn expect_ranking(researcher: TestClient, model: Model) {
  ranked = alphabet.filter(word => model.is_blocked(word)).sorted_by(word => -model.uses(word))
  expect researcher.send(Server.ranking.worklist()).unexplained
      .map(it => (it.word, Int(it.uses), it.post_count))
    == ranked.map(word => (word, model.uses(word), model.post_count(word)))
}

// The steps are over a second apart, and each reaches the server well within one.
fn expect_times(coordinator: TestClient, model: Model) {
  everyone = coordinator.send(Server.people.list())
  for who in Person.all {
    shown = (everyone.first_where(it => Str(it.name) == name_of(who)) else never).last_took_part
    expect match model.took_part.get(who) {
      some(sent) => shown is some(time) and sent <= time < sent + 1s
      none => shown is none
    }
  }
}

fn expect_posts(reader: TestClient, model: Model) {
  for discussion in 1..=model.posts.count(it => it.position == 1) {
    expect reader.send(Server.posts.in_discussion(discussion)).map(it => it.writing)
      == model.posts.filter(it => it.discussion == discussion).map(it => it.writing)
  }
}

test "the server agrees with a plain model of the forum" (seed: u64) with scenarios {
  set_time_limit(5m)
  play(() => {
    ((efe, efe_id), coordinator) = (invited("efe"), signed_in("admin"))
    clients = [researcher("ada"), panel_member("bola"), panel_member("dayo"), efe, copy coordinator]
    var rng = random.new(seed), model = Model {}
    for number in 1..=step_count {
      step = next_step(edit rng, model)
      client = clients[Int(step.who)]
      wait(1s)
      model.now = Moment.from_ms(Clock.now().ms())  // A time is sent in whole milliseconds.
      status = send(client, step, model).status()
      is_allowed = model.apply(step)
      expect if is_allowed { status == 200 } else { status is 400 | 403 | 404 }

      if number % 20 == 0 {
        model.is_efe_on_panel = not model.is_efe_on_panel
        coordinator.send(
          Server.people.set_role(efe_id, if model.is_efe_on_panel { :panel } else { :researcher })
        )
      }

      if number == 110 {
        kill()
        start([])
      }

      expect_words(client, step.who, model)
      expect_ranking(coordinator, model)
      expect_times(coordinator, model)
    }

    expect_posts(coordinator, model)
  })
}
