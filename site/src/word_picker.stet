// The dialog that "Mark words" opens.
import widgets/dialog
import ../../share/direction { showable }
import ../../share/keys
import ../../share/reading { Tap }
import ../../share/vocabulary { Vocabulary }
import ../../share/words
import ./marking { SecrecyNote, toggle_mark }
import ./word_dialog { WordDialog }

// Lists a post's words as large buttons, for the keyboard or for anyone who finds a word hard to
// tap. For a phrase it lists them as they're written, and pressing one is like tapping it.
pub view WordPicker(text: Text, known: Vocabulary, on.close) {
  var is_for_phrase = false
  var picked: Tap? = none
  live shown = showable(text)
  live choices = words.distinct_in(Str(@shown)).sorted_by(choice => keys.alphabetical(choice.0))

  <dialog.Dialog aria-label="Mark words" class="word-picker stack" on.close={on.close()}>
    <h2>"Which words don't you know?"</h2>
    <div class="segmented" role="group" aria-label="What to mark">
      <button aria-pressed={not @is_for_phrase} on.click={@is_for_phrase = false}>
        "Single words"
      </button>
      <button aria-pressed={@is_for_phrase} on.click={@is_for_phrase = true}>"A phrase"</button>
    </div>
    if @is_for_phrase {
      <p>"Press any word of the phrase, and then add the words beside it."</p>
      <div class="choices">
        for at, piece in words.split(Str(@shown)) key at {
          if piece.word is not none {
            <button on.click={@picked = Tap { text: @shown, at }}>{piece.text}</button>
          }
        }
      </div>
    } else {
      <p>"Press a word to mark it. Press it again to take the mark back."</p>
      <div class="choices">
        for i, (word, written) in @choices key word {
          is_marked = known.own_marks.has(word)
          <button
            aria-pressed={is_marked}
            autofocus={i == 0}
            on.click={await toggle_mark(written, is_marked)}
          >
            {written}
          </button>
        }
      </div>
    }
    <div class="row">
      <SecrecyNote/>
      <button class="primary end" on.click={on.close()}>"Done"</button>
    </div>
  </dialog.Dialog>
  if @picked is some(tap) {
    <WordDialog tap={tap} known={known} on.close={@picked = none}/>
  }
}
