// Draws what someone wrote, with what the reader knows about each of its words.
import ../../share/vocabulary { Vocabulary }
import ../../share/words { Word }

// For text whose words can be tapped. `on.pick` is sent the word as it's written there. The words
// aren't buttons, since a screen reader would then stop at each. WordPicker serves the keyboard.
pub view Prose(text: Str, known: Vocabulary, on.pick: Text) {
  live pieces = words.split(text)

  for i, piece in @pieces key i {
    if piece.word is some(word) and (known.is_on_panel or known.entries.has(word)) {
      <span class="tappable" role="presentation" on.click={on.pick(piece.text)}>
        <KnownWord written={piece.text} word={word} known={known}/>
      </span>
    } else {
      {piece.text}
    }
  }
}

view KnownWord(written: Str, word: Word, known: Vocabulary) {
  <span
    class="word"
    class.blocked={known.is_blocked(word)}
    class.marked={known.own_marks.has(word)}
  >
    {written}
  </span>
}
