// What opens when a word is tapped: how the word stands, and for the panel, the button to mark it.
import icons { Icon }
import text_search
import widgets/dialog
import widgets/toasts
import ../../share/vocabulary { Vocabulary }
import ../../share/words
import ../../src/marks
import ./prose { Prose }

pub view WordDialog(written: Text, known: Vocabulary, on.close) {
  live word = words.key(written)
  live term = known.shown_as(@word)
  live is_marked = known.own_marks.has(@word)

  <dialog.Dialog aria-label="About this word" class="word-dialog" on.close={on.close()}>
    <form
      on.submit={
        if @is_marked {
          await Server.marks.take_back(written)
          toasts.show("You've taken back your mark.")
        } else {
          await Server.marks.add(written)
          toasts.show("Marked. Your name won't be shown.", kind: :success)
        }

        on.close()
      }
    >
      <h2>{written}</h2>
      if known.explanation_of(@term) is some(explanation) {
        <p class="meaning"><Prose text={explanation} known={known}/></p>
      } else if known.is_blocked(@term) {
        <p>
          "The panel has asked for this word to be explained. Until it is, researchers can't use it again."
        </p>
      } else if not @is_marked {
        <p>
          "Is this word new to you? When two panel members mark it, the researchers must explain it."
        </p>
      }
      if @is_marked and not known.entries.has(@word) {
        <p>
          "You've marked this word. When one more panel member does, the researchers must explain it."
        </p>
      }
      if known.is_on_panel { <SecrecyNote/> }
      <footer>
        <button type="button" on.click={on.close()}>"Close"</button>
        if known.is_on_panel {
          <button class.primary={not @is_marked}>
            if @is_marked { "Take back my mark" } else { "I don't know this word" }
          </button>
        } else {
          <a class="button primary" href="/words/{@term}">
            if known.is_blocked(@term) { "Explain this word" } else { "Improve the explanation" }
          </a>
        }
      </footer>
    </form>
  </dialog.Dialog>
}

// Lists a post's words as large buttons, for the keyboard or for anyone who finds a word hard to
// tap.
pub view WordPicker(text: Text, known: Vocabulary, on.close) {
  live choices = words.distinct_in(text).sorted_by(choice => text_search.fold(choice.0))

  <dialog.Dialog aria-label="Mark words" class="word-picker stack" on.close={on.close()}>
    <h2>"Which words don't you know?"</h2>
    <p>"Press a word to mark it. Press it again to take the mark back."</p>
    <div class="choices">
      for (word, written) in @choices key word {
        is_marked = known.own_marks.has(word)
        <button
          aria-pressed={is_marked}
          on.click={
            if is_marked {
              await Server.marks.take_back(written)
            } else {
              await Server.marks.add(written)
            }
          }
        >
          {written}
        </button>
      }
    </div>
    <div class="row">
      <SecrecyNote/>
      <button class="primary end" on.click={on.close()}>"Done"</button>
    </div>
  </dialog.Dialog>
}

view SecrecyNote() {
  <p class="secrecy"><Icon name={icons.eye_off}/>"Nobody is shown who marked a word."</p>
}
