// How far the work on a word's explanation has got.
pub table Progress | label: Str {
  unwritten        | "Not written yet"
  with_panel       | "With the panel"
  sent_back        | "Sent back"
  has_blocked_word | "Needs rewording"
  approved         | "Approved"
}

pub fn Progress.needs_researcher(self) -> Bool { self is not (:with_panel | :approved) }
