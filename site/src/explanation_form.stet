// The form in which a researcher explains a word.
import calls
import drafts
import editing { Draft }
import icons { Icon }
import widgets/dialog
import widgets/toasts
import ../../share/vocabulary { Vocabulary }
import ../../share/words
import ../../src/explanations { Wording }
import ../../src/glossary { Details }
import ./blocked_warning { BlockedWarning }
import ./prose { Gloss, Name, plain_prose }

pub view ExplanationForm(details: Details, known: Vocabulary) {
  var draft = Draft.of(details.latest_wording)
  live typed = @draft.text()
  live has_own_word = words.used_in(@typed).has(details.word)
  live blocked = known.forbidden_in(@typed).filter(word => word != details.word)

  <form
    class="card"
    edits={edit @draft}
    key={details.word}
    on.submit={
      await Server.explanations.propose(details.word, form)
      toasts.show("Sent to the panel.", kind: :success)
    }
  >
    <ProgressNote details={details}/>
    <div>
      <label>
        "Your explanation"
        <textarea
          aria-label="Your explanation"
          placeholder="Say it as you would to a neighbour."
          value={edit @draft}
          required
        ></textarea>
        <small>"{@typed.char_count()} of 200 characters"</small>
      </label>
    </div>
    if @has_own_word {
      <p class="alert warning" role="alert">
        "An explanation can't use the {words.noun(details.word)} that it explains."
      </p>
    }
    <BlockedWarning blocked={@blocked} known={known}/>
    if not @typed.is_blank() {
      <p class="preview">
        <span class="muted">"Once it's approved, readers will see: "</span>
        <span class="word explained">{known.spelling_of(details.word)}</span>
        " "
        <Gloss explanation={@typed}/>
      </p>
    }
    <drafts.Autosave name="explanation"/>
    <footer>
      if details.proposed is some(text) { <WithdrawButton word={details.word} text={text}/> }
      <button class="primary" disabled={@has_own_word or not @blocked.is_empty()}>
        <Icon name={icons.send}/>
        "Send to the panel"
      </button>
    </footer>
  </form>
}

view WithdrawButton(word: Text, text: Wording) {
  live decision = calls.deciding_on(text)

  <button
    type="button"
    on.click={
      is_sure = await dialog.confirm(
        "Withdraw this explanation?",
        detail: plain_prose(text),
        accept: "Withdraw it",
      )
      if is_sure { await Server.explanations.withdraw(word, @decision.seen) }
    }
  >
    "Withdraw"
  </button>
}

// Says what has become of the wording that the form begins with.
view ProgressNote(details: Details) {
  live author = details.author else ""

  match details.progress {
    :unwritten => <p class="muted">
      "One short sentence is best, since it will appear in the middle of posts."
    </p>
    :with_panel => <p class="muted">
      <Name name={@author}/> " wrote this, and it's waiting for a panel member to check it."
    </p>
    :sent_back => <p class="alert warning">
      "A panel member sent this back: “{details.concern?.label else ""}.”"
    </p>
    :has_blocked_word => <p class="muted">
      "Since " <Name name={@author}/> " wrote this, the panel has blocked a word or phrase in it."
    </p>
    :approved => <p class="muted">
      <Name name={@author}/>
      " wrote this. If you change it, the approved wording stays until the panel approves yours."
    </p>
  }
}
