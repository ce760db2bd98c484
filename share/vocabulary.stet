// What one reader knows about the forum's words, which is all that the page needs to draw a text.
import ./direction { Showable, showable }
import ./words { Word }

// A word or phrase that two panel members have marked. It's blocked until it has an approved
// explanation.
pub data Entry { spelling: Showable, explanation: Text? }

pub data Vocabulary {
  entries: Map<Word, Entry>,
  is_on_panel: Bool,
  own_marks: Map<Word, Showable>,  // with their spellings. It's empty for a researcher.
}

// Whose block or explanation is shown with this word. An 's form borrows its plain word's, unless
// it has ever been blocked itself.
pub fn Vocabulary.shown_as(self, word: Word) -> Word {
  claim result == word or (word == "{result}'s" and not @entries.has(word))
  claim every plain: Word {
    if word == "{plain}'s" and not @entries.has(word) { result == plain }
  }

  if @entries.has(word) { word } else { words.plain(word) }
}

// Whether it's shown as blocked, explained or marked by this reader.
pub fn Vocabulary.stands_out(self, word: Word) -> Bool {
  @entries.has(@shown_as(word)) or @own_marks.has(word)
}

pub fn Vocabulary.is_blocked(self, word: Word) -> Bool {
  @entries.get(word) is some(entry) and entry.explanation is none
}

pub fn Vocabulary.explanation_of(self, word: Word) -> Text? { @entries.get(word)?.explanation }

pub fn Vocabulary.spelling_of(self, word: Word) -> Showable {
  @entries.get(word)?.spelling else showable(word)
}

// The words in a draft that would stop this reader from posting it, each once.
pub fn Vocabulary.forbidden_in(self, body: Str, title: Str = "") -> List<Word> {
  claim every word: Word {
    result.has(word)
      == (not @is_on_panel
        and @is_blocked(word)
        and (words.used_in(title).has(word) or words.used_in(body).has(word)))
  }

  var found = List<Word>()
  if @is_on_panel { return found }
  for word in Set.of(words.used_in(title) + words.used_in(body)) {
    if @is_blocked(word) { found.push(word) }
  }

  found
}
