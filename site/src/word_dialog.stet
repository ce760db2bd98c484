// What opens when a word is tapped: how it and its phrases stand, and for the panel, the buttons to
// mark them.
import icons { Icon }
import widgets/dialog
import widgets/toasts
import ../../share/reading { Tap }
import ../../share/vocabulary { Vocabulary }
import ../../share/words { Piece, Span, Word }
import ./marking { SecrecyNote, toggle_mark }
import ./prose { Prose }

pub view WordDialog(tap: Tap, known: Vocabulary, on.close) {
  var chosen = tap.reaches(known)[0]
  live pieces = words.split(Str(tap.text))
  live term = known.shown_as(@chosen.word)
  live others = tap.reaches(known)
    .filter(span => span != @chosen and (known.is_on_panel or known.stands_out(span.word)))

  // The button that was pressed may go, and a screen reader has to say what's chosen now.
  fn choose(span: Span) {
    @chosen = span
    Window.focus("chosen")
  }

  <dialog.Dialog
    aria-label="About this {words.noun(@chosen.word)}"
    class="word-dialog"
    on.close={on.close()}
  >
    <form
      on.submit={
        await toggle_with_toast(@chosen.word, known)
        on.close()
      }
    >
      <h2 id="chosen" tabindex="-1">{@chosen.written(@pieces)}</h2>
      <WordStatus word={@chosen.word} known={known}/>
      if not known.stands_out(@chosen.word) {
        <p>
          "Is this {words.noun(@chosen.word)} new to you? When two panel members mark it, the researchers must explain it."
        </p>
      }
      if known.is_on_panel {
        <Neighbours pieces={@pieces} chosen={@chosen} on.choose={choose(value)}/>
      }
      if not @others.is_empty() {
        <ul class="also-here" aria-label="Also here">
          for span in @others key (span.start, span.end) {
            <OtherRow
              word={span.word}
              written={span.written(@pieces)}
              known={known}
              on.choose={choose(span)}
              on.close={on.close()}
            />
          }
        </ul>
      }
      if known.is_on_panel { <SecrecyNote/> }
      <footer>
        <button type="button" on.click={on.close()}>"Close"</button>
        if known.is_on_panel {
          <button class.primary={not known.own_marks.has(@chosen.word)}>
            {mark_label(@chosen.word, known)}
          </button>
        } else {
          <a class="button primary" href="/words/{@term}">
            if known.is_blocked(@term) {
              "Explain this {words.noun(@term)}"
            } else {
              "Improve the explanation"
            }
          </a>
        }
      </footer>
    </form>
  </dialog.Dialog>
}

// The dialog closes after this, so a toast says what happened.
fn toggle_with_toast(word: Word, known: Vocabulary) {
  was_marked = known.own_marks.has(word)
  await toggle_mark(word, was_marked)
  if was_marked {
    toasts.show("You've taken back your mark.")
  } else {
    toasts.show("Marked. Your name won't be shown.", kind: :success)
  }
}

fn mark_label(word: Word, known: Vocabulary) -> Text {
  noun = words.noun(word)
  if known.own_marks.has(word) { "Unmark this {noun}" } else { "I don't know this {noun}" }
}

// Whether it's explained, blocked or waiting for a second mark.
view WordStatus(word: Word, known: Vocabulary) {
  live term = known.shown_as(word)
  live noun = words.noun(word)

  if known.explanation_of(@term) is some(explanation) {
    <p class="meaning"><Prose text={explanation} known={known}/></p>
  } else if known.is_blocked(@term) {
    <p>
      "The panel has asked for this {@noun} to be explained. Until it is, researchers can't use it again."
    </p>
  }
  if known.own_marks.has(word) and not known.entries.has(word) {
    <p>
      "You've marked this {@noun}. When one more panel member does, the researchers must explain it."
    </p>
  }
}

// These come from the text alone, so they can't hint at what others have marked.
view Neighbours(pieces: List<Piece>, chosen: Span, on.choose: Span) {
  live with_before = words.span_of(pieces, chosen.start - 2, chosen.end)
  live with_after = words.span_of(pieces, chosen.start, chosen.end + 2)

  if @with_before is not none or @with_after is not none {
    <div class="neighbours">
      <p class="hint">"Part of a longer phrase? Add the word before or after it."</p>
      if @with_before is some(longer) {
        written = pieces[longer.start].text
        <button
          type="button"
          aria-label="Add the word before: {written}"
          on.click={on.choose(longer)}
        >
          <span>{written}</span>
          <Icon name={icons.plus}/>
        </button>
      }
      if @with_after is some(longer) {
        written = pieces[longer.end - 1].text
        <button
          type="button"
          class="after"
          aria-label="Add the word after: {written}"
          on.click={on.choose(longer)}
        >
          <Icon name={icons.plus}/>
          <span>{written}</span>
        </button>
      }
    </div>
  }
}

// The word has its own button here, so that marking it takes no more taps inside a phrase than
// outside one.
view OtherRow(word: Word, written: Text, known: Vocabulary, on.choose, on.close) {
  <li>
    <div class="row">
      <button
        type="button"
        class="link headword"
        aria-label="Switch to {written}"
        on.click={on.choose()}
      >
        {written}
      </button>
      if known.is_on_panel and not words.is_phrase(word) {
        <button
          type="button"
          class="end"
          on.click={
            await toggle_with_toast(word, known)
            await on.close()
          }
        >
          {mark_label(word, known)}
        </button>
      }
    </div>
    <WordStatus word={word} known={known}/>
  </li>
}
