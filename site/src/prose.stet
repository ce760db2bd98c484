// Draws what someone wrote, with each approved explanation beside its word. Every screen shows
// people's writing through one of these views.
import unicode
import ../../share/vocabulary { Vocabulary }
import ../../share/words { Word }

pub view Prose(text: Str, known: Vocabulary) {
  live pieces = words.split(text)

  for i, piece in @pieces key i {
    if piece.word is some(word)
        and (known.entries.has(known.shown_as(word)) or known.own_marks.has(word)) {
      <KnownWord written={piece.text} word={word} known={known}/>
    } else {
      {piece.text}
    }
  }
}

// For a post, whose words can be tapped. `on.pick` is sent the word as it's written there. The
// words aren't buttons, since a screen reader would then stop at each. WordPicker serves the
// keyboard.
pub view TappableProse(text: Str, known: Vocabulary, on.pick: Text) {
  live pieces = words.split(text)

  for i, piece in @pieces key i {
    if piece.word is some(word) and (known.is_on_panel or known.entries.has(known.shown_as(word))) {
      <span class="tappable" role="presentation" on.click={on.pick(piece.text)}>
        <KnownWord written={piece.text} word={word} known={known}/>
      </span>
    } else {
      {piece.text}
    }
  }
}

view KnownWord(written: Str, word: Word, known: Vocabulary) {
  live term = known.shown_as(word)
  live explanation = known.explanation_of(@term)

  <span
    class="word"
    class.blocked={known.is_blocked(@term)}
    class.explained={@explanation is not none}
    class.marked={known.own_marks.has(word)}
  >
    {written}
  </span>
  if @explanation is some(explanation) {
    " "
    <span class="gloss">"({unicode.trim(explanation)})"</span>
  }
}
