// What opens when a word is tapped: how it and its phrases stand, and for the panel, the buttons to
// mark them.
import icons { Icon }
import text_search
import widgets/dialog
import widgets/toasts
import ../../share/reading { Tap }
import ../../share/vocabulary { Vocabulary }
import ../../share/words { Word }
import ../../src/marks
import ./prose { Prose }

pub view WordDialog(tap: Tap, known: Vocabulary, on.close) {
  var chosen = tap.reaches(known)[0]
  live pieces = words.split(tap.text)
  live term = known.shown_as(@chosen.word)
  live others = tap.reaches(known)
    .filter(span => span != @chosen and (known.is_on_panel or known.stands_out(span.word)))

  <dialog.Dialog
    aria-label="About this {words.noun(@chosen.word)}"
    class="word-dialog"
    on.close={on.close()}
  >
    <form
      on.submit={
        await toggle_mark(@chosen.word, known.own_marks.has(@chosen.word))
        on.close()
      }
    >
      <h2 id="chosen" tabindex="-1">{@chosen.written(@pieces)}</h2>
      <Standing word={@chosen.word} known={known}/>
      if not known.stands_out(@chosen.word) {
        <p>
          "Is this {words.noun(@chosen.word)} new to you? When two panel members mark it, the researchers must explain it."
        </p>
      }
      if not @others.is_empty() {
        <ul class="also-here" aria-label="Also here">
          for span in @others key (span.start, span.end) {
            <OtherRow
              word={span.word}
              written={span.written(@pieces)}
              known={known}
              on.choose={
                @chosen = span
                Window.focus("chosen")
              }
              on.close={on.close()}
            />
          }
        </ul>
      }
      if known.is_on_panel { <SecrecyNote/> }
      <footer>
        <button type="button" on.click={on.close()}>"Close"</button>
        if known.is_on_panel {
          is_marked = known.own_marks.has(@chosen.word)
          <button class.primary={not is_marked}>
            if is_marked {
              "Take back my mark"
            } else {
              "I don't know this {words.noun(@chosen.word)}"
            }
          </button>
        } else {
          <a class="button primary" href="/words/{@term}">
            if known.is_blocked(@term) {
              "Explain this {words.noun(@term)}"
            } else {
              "Improve the explanation"
            }
          </a>
        }
      </footer>
    </form>
  </dialog.Dialog>
}

fn toggle_mark(word: Word, is_marked: Bool) {
  if is_marked {
    await Server.marks.take_back(word)
    toasts.show("You've taken back your mark.")
  } else {
    await Server.marks.add(word)
    toasts.show("Marked. Your name won't be shown.", kind: :success)
  }
}

view Standing(word: Word, known: Vocabulary) {
  live term = known.shown_as(word)
  live noun = words.noun(word)

  if known.explanation_of(@term) is some(explanation) {
    <p class="meaning"><Prose text={explanation} known={known}/></p>
  } else if known.is_blocked(@term) {
    <p>
      "The panel has asked for this {@noun} to be explained. Until it is, researchers can't use it again."
    </p>
  }
  if known.own_marks.has(word) and not known.entries.has(word) {
    <p>
      "You've marked this {@noun}. When one more panel member does, the researchers must explain it."
    </p>
  }
}

// The word has its own button here, so that marking it takes no more taps inside a phrase than
// outside one.
view OtherRow(word: Word, written: Text, known: Vocabulary, on.choose, on.close) {
  live is_marked = known.own_marks.has(word)

  <li>
    <div class="row">
      <button
        type="button"
        class="link headword"
        aria-label="Switch to {written}"
        on.click={on.choose()}
      >
        {written}
      </button>
      if known.is_on_panel and not words.is_phrase(word) {
        <button
          type="button"
          class="end"
          on.click={
            await toggle_mark(word, @is_marked)
            await on.close()
          }
        >
          if @is_marked { "Unmark this word" } else { "I don't know this word" }
        </button>
      }
    </div>
    <Standing word={word} known={known}/>
  </li>
}

// Lists a post's words as large buttons, for the keyboard or for anyone who finds a word hard to
// tap.
pub view WordPicker(text: Text, known: Vocabulary, on.close) {
  live choices = words.distinct_in(text).sorted_by(choice => text_search.fold(choice.0))

  <dialog.Dialog aria-label="Mark words" class="word-picker stack" on.close={on.close()}>
    <h2>"Which words don't you know?"</h2>
    <p>"Press a word to mark it. Press it again to take the mark back."</p>
    <div class="choices">
      for (word, written) in @choices key word {
        is_marked = known.own_marks.has(word)
        <button
          aria-pressed={is_marked}
          on.click={
            if is_marked {
              await Server.marks.take_back(written)
            } else {
              await Server.marks.add(written)
            }
          }
        >
          {written}
        </button>
      }
    </div>
    <div class="row">
      <SecrecyNote/>
      <button class="primary end" on.click={on.close()}>"Done"</button>
    </div>
  </dialog.Dialog>
}

view SecrecyNote() {
  <p class="secrecy"><Icon name={icons.eye_off}/>"Nobody is shown who marked a word."</p>
}
