// What one reader knows about the forum's words, which is all that the page needs to draw a text.
import ./words { Word }

// A word that two panel members have marked.
pub data Entry { spelling: Text }

pub data Vocabulary {
  entries: Map<Word, Entry>,
  is_on_panel: Bool,
  own_marks: Map<Word, Text>,  // with their spellings. It's empty for a researcher.
}

pub fn Vocabulary.is_blocked(self, word: Word) -> Bool { @entries.has(word) }
