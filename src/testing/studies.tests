// The study that most scenes begin with, and what its people often do and see.
import test_tabs { css }
import server/scenarios { TestClient }
import ../glossary
import ../marks
import ../posts
import ../ranking
import ../state { Wording }
import ./accounts { panel_member, researcher }
import ./requests { approving, proposing, starting }

// Ada is a researcher, and Bola and Dayo are on the panel.
pub data Study { ada: TestClient, bola: TestClient, dayo: TestClient }

// Ada has started discussion 1, and nothing is marked.
pub fn study_of(body: Str, title: Str = "Plan") -> Study {
  study = Study { ada: researcher("ada"), bola: panel_member("bola"), dayo: panel_member("dayo") }
  _ = study.ada.send(starting(title, body))
  study
}

// For a test that needs no words of its own.
pub fn placebo_study() -> Study {
  study_of("Half of the cohort gets a placebo, then an MRI.", title: "Placebo plans")
}

pub const dummy = "A dummy pill."

// Ada has proposed `dummy` for "placebo".
pub fn study_with_proposal() -> Study {
  study = placebo_study()
  study.block("placebo")
  _ = study.ada.send(proposing("placebo", dummy))
  study
}

// ## What its people do

pub fn Study.block(self, word: Str) {
  @bola.send(Server.marks.add(word))
  @dayo.send(Server.marks.add(word))
}

// Takes a word that's in a post all the way to an approved explanation.
pub fn explain(study: Study, word: Str, text: Wording) {
  study.block(word)
  _ = study.ada.send(proposing(word, text))
  study.bola.send(approving(word, text))
}

// What stops a researcher from replying with this, if anything does.
pub fn refusal_of(study: Study, body: Str) -> Text? {
  study.ada.send(Server.posts.reply(1, body)) catch e { return e.message }
  none
}

// ## What they see

// The spellings of the blocked words, in alphabetical order.
pub fn Study.blocked(self) -> List<Text> {
  known = @ada.send(Server.glossary.for_reader())
  known.entries.keys()
    .filter(word => known.is_blocked(word))
    .map(word => Text(known.entries[word].spelling))
}

pub fn ranked(study: Study) -> List<Text> {
  study.ada.send(Server.ranking.worklist()).unexplained.map(it => "{it.spelling} {it.uses}")
}

pub fn own_marks(reader: TestClient) -> List<Text> {
  reader.send(Server.glossary.for_reader()).own_marks.keys()
}

pub fn first_post(reader: TestClient) -> Text {
  copy reader.open_tab("/discussions/1").texts(css(".body"))[0]
}
