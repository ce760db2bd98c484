// What one reader knows about the forum's words, which is all that the page needs to draw a text.
import ./words { Word }

// A word that two panel members have marked. It's blocked until it has an approved explanation.
pub data Entry { spelling: Text, explanation: Text? }

pub data Vocabulary {
  entries: Map<Word, Entry>,
  is_on_panel: Bool,
  own_marks: Map<Word, Text>,  // with their spellings. It's empty for a researcher.
}

pub fn Vocabulary.is_blocked(self, word: Word) -> Bool {
  @entries.get(word) is some(entry) and entry.explanation is none
}

pub fn Vocabulary.explanation_of(self, word: Word) -> Text? { @entries.get(word)?.explanation }

pub fn Vocabulary.spelling_of(self, word: Word) -> Text { @entries.get(word)?.spelling else word }

// The words in a draft that would stop this reader from posting it, each once.
pub fn Vocabulary.forbidden_in(self, draft: Str) -> List<Word> {
  if @is_on_panel { return [] }
  words.counts_in(draft).keys().filter(word => @is_blocked(word))
}
