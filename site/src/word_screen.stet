// One word that the panel has asked about: its explanation, where it's used, and for a researcher,
// the form to explain it.
import editing { Draft }
import icons { Icon }
import widgets/toasts
import ../../share/vocabulary { Vocabulary }
import ../../share/words
import ../../src/explanations
import ../../src/glossary { Details }
import ./blocked_warning { BlockedWarning }
import ./layout { Shell }
import ./word_parts { ProgressBadge, Quotation }
import ./prose { Prose }

view WordScreen(written: Text) at "/words/{written}" in Shell {
  live details = await Server.glossary.details(written)
  live known = await Server.glossary.for_reader()
  live spelling = @known.spelling_of(@details.word)
  live times = if @details.uses == 1 { "once" } else { @details.uses.with_noun("time", "times") }

  <title>{@spelling}</title>
  <header>
    <hgroup>
      <h1>{@spelling}</h1>
      <p>"Used {@times}, in {@details.post_count.with_noun("post", "posts")}"</p>
    </hgroup>
    <ProgressBadge progress={@details.progress}/>
  </header>
  if @known.explanation_of(@details.word) is some(explanation) {
    <div class="card stack">
      <h2 class="eyebrow">"Approved by the panel"</h2>
      <p class="meaning"><Prose text={explanation} known={@known}/></p>
    </div>
  } else {
    <p>
      "Researchers can't use this word in a new post until a panel member approves an explanation."
    </p>
  }
  if not @known.is_on_panel { <ExplanationForm details={@details} known={@known}/> }
  if not @details.excerpts.is_empty() {
    <section>
      <h2>"Where it's used"</h2>
      <ul class="excerpts">
        for excerpt in @details.excerpts key (excerpt.discussion, excerpt.position) {
          <li><Quotation excerpt={excerpt} known={@known}/></li>
        }
      </ul>
    </section>
  }
}

view ExplanationForm(details: Details, known: Vocabulary) {
  var draft = Draft.of(details.latest_wording)
  live typed = @draft.text()
  live has_own_word = words.all_in(@typed).has(details.word)
  live blocked = known.forbidden_in(@typed).filter(word => word != details.word)

  <form
    class="card"
    edits={edit @draft}
    key={details.word}
    on.submit={
      await Server.explanations.propose(details.word, form)
      toasts.show("Sent to the panel.", kind: :success)
    }
  >
    <Standing details={details}/>
    <div>
      <label>
        "Your explanation"
        <textarea
          aria-label="Your explanation"
          placeholder="Say it as you would to a neighbour."
          value={edit @draft}
          required
        ></textarea>
        <small>"{@typed.char_count()} of 200 characters"</small>
      </label>
    </div>
    if @has_own_word {
      <p class="alert warning" role="alert">
        "An explanation can't use the word that it explains."
      </p>
    }
    <BlockedWarning blocked={@blocked} known={known}/>
    if not @typed.is_blank() {
      <p class="preview">
        <span class="muted">"Once it's approved, readers will see: "</span>
        <span class="word explained">{known.spelling_of(details.word)}</span>
        " "
        <span class="gloss">"({@typed})"</span>
      </p>
    }
    <footer>
      <button class="primary" disabled={@has_own_word or not @blocked.is_empty()}>
        <Icon name={icons.send}/>
        "Send to the panel"
      </button>
    </footer>
  </form>
}

// Says what has become of the wording that the form begins with.
view Standing(details: Details) {
  live author = details.author else ""

  match details.progress {
    :unwritten => <p class="muted">
      "One short sentence is best, since it will appear in the middle of posts."
    </p>
    :with_panel => <p class="muted">
      "{@author} wrote this, and it's waiting for a panel member to check it."
    </p>
    :sent_back => <p class="alert warning">
      "A panel member sent this back: “{details.concern?.label else ""}.”"
    </p>
    :has_blocked_word => <p class="muted">
      "Since {@author} wrote this, the panel has blocked a word in it."
    </p>
    :approved => <p class="muted">
      "{@author} wrote this. If you change it, the approved wording stays until the panel approves yours."
    </p>
  }
}
